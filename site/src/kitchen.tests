import ./support/recount { counted_for_mo }

fn percent_off_half(portion: Portion, cut: Cut) -> F64 {
  (100.0 * F64(counted_for_mo(portion, cut)) / F64(portion.crumbs.size) - 50.0).abs()
}

test "every dish is served with a sweep that keeps the bread halved and ends at a fair cut" {
  set_time_limit(120s)
  serving = serve(each(Dish.all), each(0..12))
  portions = serving.lunch.portions
  by_keys = reach.cut_after(serving.lunch.answer.tool(), serving.way_to_win)
  for portion in portions {
    expect percent_off_half(portion, serving.lunch.answer) <= 1.0
    expect percent_off_half(portion, by_keys) <= 4.0
  }

  var has_been_fair = false
  for cut in serving.sweep {
    if has_been_fair { expect score(portions, cut) > 88 }
    has_been_fair = has_been_fair or score(portions, cut) >= 92
    expect percent_off_half(portions[0], cut) == 0.0
    if portions.size == 3 { expect percent_off_half(portions[1], cut) <= 2.0 }
  }
}

test "a seed stands for one lunch" {
  expect serve(:sandwich, 7) == serve(:sandwich, 7)
  expect serve(:sandwich, 7).lunch.portions != serve(:sandwich, 8).lunch.portions
}

// This changes if any crumb moves.
fn fingerprint(dish: Dish, seed: Int) -> Int {
  crumbs = serve(dish, seed).lunch.portions.flat_map(portion => portion.crumbs)
  crumbs.sum(crumb => Int(crumb.x) * crumb.y)
}

// Players have shared links to lunches, so a change to the kitchen mustn't alter them by accident.
test fingerprint {
  :toast, 7      => 36684123399
  :sandwich, 7   => 12412995074
  :decker, 7     => 21842120727
  :platter, 7    => 21932735062
  :pickled, 7    => 25918954283
  :ploughmans, 7 => 33205504808
  :club, 7       => 27366543354
  :special, 7    => 21385835455
}

test "a lunch is served for any seed that a link can hold" {
  lunch = serve(:toast, each(Int.min_value(), -1, Int.max_value())).lunch
  for portion in lunch.portions { expect percent_off_half(portion, lunch.answer) <= 1.0 }
}
