import ./support/heaps {
  corner_ring, halves_heaped_bread, halves_heaped_cheese, heaped_pickled, heaped_toast, upright,
}

fn played(cuts: [Cut]) -> Round {
  var round = Round(heaped_toast.checked())
  for cut in cuts { _ = round.make_cut(cut) }

  round
}

test "a miss names the food that was least fairly divided" {
  round = played([halves_heaped_bread])
  expect least_fair(round.tries[0].splits) == Split { food: :cheese, mo: 0, bert: 600 }
  expect round.tries_left() == 2 and not round.is_over()
}

test "an earlier win earns more stars" {
  expect played([heaped_toast.fair]).stars() == 3
  expect played([halves_heaped_bread, heaped_toast.fair]).stars() == 2
  expect played([halves_heaped_bread, halves_heaped_cheese, heaped_toast.fair]).stars() == 1
}

test "a fourth cut comes too late" {
  round = played([halves_heaped_bread, halves_heaped_cheese, upright(500), heaped_toast.fair])
  expect round.is_over() and round.stars() == 0
}

test "a cut after a win, or from the wrong tool, is refused" {
  expect played([heaped_toast.fair, halves_heaped_bread]).tries.size == 1
  expect played([Tool.cutter.resting_cut()]).tries.is_empty()
}

test "a cut that's been weighed is refused, whether it was the last or an earlier one" {
  expect played([halves_heaped_bread, halves_heaped_bread]).tries.size == 1
  expect played([halves_heaped_bread, halves_heaped_cheese, halves_heaped_bread]).tries.size == 2
}

fn stars_with_cutter(misses: Int, is_guided: Bool) -> Stars {
  var round = Round(heaped_pickled.checked())
  for miss in 0..misses { _ = round.make_cut(corner_ring(1500 + miss)) }

  round.switch_guide(is_guided)
  _ = round.make_cut(heaped_pickled.fair)
  round.stars()
}

test stars_with_cutter {
  0, false => 3
  1, false => 2
  2, false => 2
  3, false => 2
  4, false => 1
  5, false => 0
  0, true  => 2
  1, true  => 1
  2, true  => 1
  3, true  => 1
  4, true  => 1
  5, true  => 0
}
