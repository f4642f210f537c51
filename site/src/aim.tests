import ./cut { Point, Tool }
import ./reach

const knife = Tool.knife.resting_cut()
const cutter = Tool.cutter.resting_cut()

fn after_drag(cut: Cut, from: (F64, F64), to: (F64, F64)) -> (Point, Int) {
  grip = grab(cut, Vector { x: from.0, y: from.1 }, 30.0)
  after = dragged(cut, grip, Vector { x: to.0, y: to.1 })
  (after.center(), setting(after))
}

test "a drag on the road slides the cut by as much" {
  expect after_drag(knife, (50.0, 50.0), (80.0, 40.0)) == (Point { x: 4700, y: 3200 }, 90)
  expect after_drag(cutter, (450.0, 330.0), (400.0, 400.0)) == (Point { x: 3900, y: 4000 }, 150)
}

test "either handle turns the knife about its pivot, without swapping the sides" {
  expect after_drag(knife, (440.0, 530.0), (540.0, 430.0)) == (knife.center(), 45)
  expect after_drag(knife, (440.0, 130.0), (340.0, 230.0)) == (knife.center(), 45)
}

test "the rim resizes the cutter, within its limits" {
  expect after_drag(cutter, (600.0, 330.0), (440.0, 120.0)) == (cutter.center(), 200)
  expect after_drag(cutter, (590.0, 330.0), (440.0, 330.0)) == (cutter.center(), 50)
  expect after_drag(cutter, (590.0, 330.0), (5000.0, 330.0)) == (cutter.center(), 360)
}

test "a cut can't be dragged off the road" {
  expect after_drag(knife, (50.0, 50.0), (-9000.0, 9000.0)) == (Point { x: 0, y: 6600 }, 90)
}

test "a broad finger can still slide the smallest ring by its middle" {
  expect grab(with_setting(cutter, 50), Vector { x: 445.0, y: 330.0 }, 70.0) is :slide(_)
}

test "taking hold doesn't move the cut" (x: u8, y: u8, tool: Tool) {
  pointer = Vector { x: 3.4 * F64(x), y: 2.5 * F64(y) }
  cut = tool.resting_cut()
  expect dragged(cut, grab(cut, pointer, 80.0), pointer) == cut
}

test "every angle reads back as it was set" {
  degrees = each(0..360)
  expect setting(with_setting(knife, degrees)) == degrees
}

test "a handle that's dragged right onto the pivot leaves the knife with two sides" {
  cut = dragged(knife, grab(knife, Vector { x: 440.0, y: 530.0 }, 30.0), Vector {
    x: 440.0,
    y: 330.0,
  })

  expect cut.owner(Point { x: 0, y: 0 }) != cut.owner(Point { x: 8800, y: 6600 })
}

test "every radius reads back as it was set" {
  millimeters = each(50..=360)
  expect setting(with_setting(cutter, millimeters)) == millimeters
}

test "the keys turn the knife past 0°, but stop at the cutter's limits" {
  expect setting(nudged(with_setting(knife, 0), :less)) == 359
  expect setting(nudged(with_setting(knife, 359), :more)) == 0
  expect setting(nudged(with_setting(cutter, 50), :less)) == 50
  expect setting(nudged(with_setting(cutter, 360), :more)) == 360
}

test "a drag and the slider reach any cut that the keys do" (tool: Tool, presses: List<Nudge>) {
  (rest, by_keys) = (tool.resting_cut(), reach.cut_after(tool, presses))
  slid = dragged(rest, grab(rest, Vector.of(rest.center()), 30.0), Vector.of(by_keys.center()))
  expect with_setting(slid, setting(by_keys)) == by_keys
}
