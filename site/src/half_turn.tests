import ./kitchen
import ./menu { Dish }
import ./support/recount { counted_for_mo }
import ./vector { Vector, angle_of, line_through }

fn expect_turned_in_place(line: Line, portions: [Portion]) {
  turned = half_turned(line, portions)
  expect turned.dx == -line.dx and turned.dy == -line.dy

  across = Vector.toward(angle_of(line)).quarter_turn()
  millimeters = (Vector.of(turned.pivot) - Vector.of(line.pivot)).dot(across)
  expect millimeters.abs() < 0.1001
  for portion in portions {
    expect counted_for_mo(portion, :line(turned)) + counted_for_mo(portion, :line(line))
      == portion.crumbs.size
  }
}

test "at any angle, a crumb on the line changes hands, and the line shifts by 0.1 mm at most" {
  line = line_through(Vector { x: 300.0, y: 200.0 }, F64(each(0..360)).to_radians())
  crumbs = List.filled_by(9, i => Point { x: 2999 + i % 3, y: 1999 + i / 3 })
  expect_turned_in_place(line, [Portion { food: :bread, crumbs }])
}

// Toast 1 crosses bread that's on an upright line and on a level one. The others end on cheese.
test "the workers trade shares exactly, all through a sweep that runs over crumbs" {
  (dish, seed) = each((Dish.toast, 1), (Dish.toast, 29), (Dish.decker, 173))
  serving = kitchen.serve(dish, seed)
  for cut in serving.sweep {
    :line(line) = cut else panic("these dishes take a knife")
    expect_turned_in_place(line, serving.lunch.portions)
  }
}
