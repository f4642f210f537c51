import ./cut { Line, Point }
import ./kitchen
import ./support/heaps { heaped, upright }

// These were the only two in 120,000 lunches.
test "a lunch is still served and won if the keys' nearest cut to its answer loses" {
  serving = kitchen.serve(:sandwich, each(4932, 8111))
  (portions, answer) = (serving.lunch.portions, serving.lunch.answer)

  // The keys move a pivot by 30 units, from 4400 across and 3300 down.
  pivot = Point { x: (answer.center().x - 5) / 30 * 30 + 20, y: (answer.center().y + 15) / 30 * 30 }
  nearest = aim.with_setting(:line(Line { pivot, dx: 0, dy: 1 }), aim.setting(answer))
  expect score(portions, nearest) == 91
  expect score(portions, cut_after(:knife, serving.way_to_win)) >= 92
}

test "no way to win is found if the fair cuts fall between the keys' steps" {
  portions = [
    heaped(:bread, 450, 450, at: (4410, 4420)),
    heaped(:cheese, 300, 300, at: (4410, 4420)),
  ]
  lunch = Lunch.checked(:toast, portions, upright(4415)) else panic("the fair cut was refused")
  expect way_to_win(lunch) is none
}
