// Which pointer has the tool, and what ends its drag. test/mouse_buttons.py has the right button.
import test_tabs { open_tab, wait }
import ./cut { Line, Point }
import ./support/driving { drag_on_road, open_link, open_sample, point_on_road, press_each }
import ./support/reading { canvas, is_blade, shown_shares }
import ./support/recount { counted_shares }
import ./support/served { toast_9 }

with test_tabs

test "the knife stays put once it's been let go" {
  tab = open_tab("/")
  drag_on_road(tab, (100.0, 100.0), (60.0, 100.0))
  point_on_road(tab, 700.0, 100.0)
  expect is_blade(tab, 400.0, 8.0)
}

test "only the latest finger moves the knife, and an interrupted touch lets go" {
  tab = open_tab("/")
  scale = tab.bounding_box(canvas).width / 880.0
  tab.finger_down(canvas, 100.0, 100.0)
  tab.finger_down(canvas, 600.0, 100.0, finger: 2)
  tab.finger_move(canvas, 300.0, 100.0)
  expect is_blade(tab, 440.0, 8.0)

  tab.finger_up()
  tab.finger_move(canvas, 600.0 + 60.0 * scale, 100.0, finger: 2)
  tab.cancel_touch()
  point_on_road(tab, 100.0, 100.0)
  expect is_blade(tab, 500.0, 8.0)
}

test "a drag that starts as soon as the page asks for a move isn't lost" {
  tab = open_sample(:toast)
  tab.press("c")
  expect tab.is_visible("Move the cut and try again. You have 2 left.")
  point_on_road(tab, 100.0, 100.0)
  tab.pointer_down()
  wait(2s)
  point_on_road(tab, 200.0, 100.0)
  tab.pointer_up()
  expect tab.is_enabled("Cut and weigh")
}

test "a cut in the middle of a drag ends the drag" {
  tab = open_sample(:toast)
  point_on_road(tab, 100.0, 100.0)
  tab.pointer_down()
  tab.press("c")
  wait(2s)
  point_on_road(tab, 200.0, 100.0)
  tab.pointer_up()
  line = Line { pivot: Point { x: 4400, y: 0 }, dx: 0, dy: 1 }
  expect shown_shares(tab) == counted_shares(:toast, :line(line))
  expect tab.is_disabled("Cut and weigh")
}

test "switching the guide off in the middle of a drag leaves the tool where it is" {
  tab = open_link(toast_9)
  press_each(tab, ["g", "c"])
  point_on_road(tab, 100.0, 100.0)
  tab.pointer_down()
  tab.press("g")
  point_on_road(tab, 300.0, 100.0)
  expect tab.is_visible("Already weighed as Cut 1. You have 2 left.")
}
