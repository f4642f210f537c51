test "the resting knife gives Mo the left of the road, and what's right under it" {
  cut = Tool.knife.resting_cut()
  expect cut.owner(Point { x: 4399, y: 0 }) == :mo
  expect cut.owner(Point { x: 4400, y: 6600 }) == :mo
  expect cut.owner(Point { x: 4401, y: 3300 }) == :bert
}

test "a slanted line goes on past its pivot in both directions" {
  cut = Cut.line(Line { pivot: Point { x: 100, y: 200 }, dx: 2, dy: 1 })
  expect cut.owner(Point { x: 8100, y: 4201 }) == :mo
  expect cut.owner(Point { x: 8100, y: 4199 }) == :bert
  expect cut.owner(Point { x: 0, y: 151 }) == :mo
  expect cut.owner(Point { x: 0, y: 149 }) == :bert
}

test "a ring gives Mo its inside and its rim" {
  cut = Cut.ring(Ring { center: Point { x: 1000, y: 2000 }, radius: 500 })
  expect cut.owner(Point { x: 1000, y: 2000 }) == :mo
  expect cut.owner(Point { x: 1300, y: 1600 }) == :mo
  expect cut.owner(Point { x: 1301, y: 1600 }) == :bert
}

test "a crumb on a slanted line goes to Mo, whichever way the line points" {
  (dx, dy) = each((6, 4), (-6, -4))
  cut = Cut.line(Line { pivot: Point { x: 100, y: 200 }, dx, dy })
  expect cut.owner(Point { x: 103, y: 202 }) == :mo and cut.owner(Point { x: 70, y: 180 }) == :mo
}

fn is_same_as_slant(x: Across, y: Down, dx: Step, dy: Step) -> Bool {
  slant = Cut.line(Line { pivot: Point { x: 100, y: 200 }, dx: 6, dy: 4 })
  slant.is_same_as(:line(Line { pivot: Point { x, y }, dx, dy }))
}

test is_same_as_slant {
  103, 202, 6, 4   => true
  70, 180, 3, 2    => true
  103, 203, 6, 4   => false
  100, 200, 6, 5   => false
  100, 200, -6, -4 => false
}
