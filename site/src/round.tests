import ./helpers {
  corner_ring, fair, fair_ring, fair_to_bread, fair_to_cheese, heaped_pickled, heaped_toast,
}

fn played(cuts: [Cut]) -> Round {
  var round =
    Round(Lunch.checked(:toast, heaped_toast, fair) else panic("the fair cut was refused"))
  for cut in cuts { _ = round.make_cut(cut) }

  round
}

test "a miss names the food that was least fairly divided" {
  round = played([fair_to_bread])
  expect least_fair(round.attempts[0].splits) == Split { food: :cheese, mo: 0, bert: 600 }
  expect round.cuts_left() == 2 and not round.is_over()
}

test "an earlier win earns more stars" {
  expect played([fair]).stars() == 3
  expect played([fair_to_bread, fair]).stars() == 2
  expect played([fair_to_bread, fair_to_cheese, fair]).stars() == 1
}

test "a fourth cut comes too late" {
  round = played([fair_to_bread, fair_to_cheese, helpers.upright(500), fair])
  expect round.is_over() and round.stars() == 0
}

test "a cut after a win, or from the wrong tool, is refused" {
  expect played([fair, fair_to_bread]).attempts.size == 1
  expect played([Tool.cutter.resting_cut()]).attempts.is_empty()
}

test "a cut that's been weighed is refused, whether it was the last or an earlier one" {
  expect played([fair_to_bread, fair_to_bread]).attempts.size == 1
  expect played([fair_to_bread, fair_to_cheese, fair_to_bread]).attempts.size == 2
}

fn stars_with_cutter(misses: Int, is_guided: Bool) -> Stars {
  var round = Round(
    Lunch.checked(:pickled, heaped_pickled, fair_ring) else panic("the fair ring was refused")
  )
  for miss in 0..misses { _ = round.make_cut(corner_ring(1500 + miss)) }

  round.switch_guide(is_guided)
  _ = round.make_cut(fair_ring)
  round.stars()
}

test stars_with_cutter {
  0, false => 3
  1, false => 2
  2, false => 2
  3, false => 2
  4, false => 1
  5, false => 0
  0, true  => 2
  1, true  => 1
  2, true  => 1
  3, true  => 1
  4, true  => 1
  5, true  => 0
}
