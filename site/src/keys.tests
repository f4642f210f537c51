import test_tabs { wait }
import ./cut { Line, Point, Ring }
import ./kitchen
import ./menu { Dish }
import ./support/driving { open_link, open_sample, point_on_road, press_each }
import ./support/reading { shown_scores, shown_shares, stars_won, tries_used }
import ./support/recount { counted_shares }

with test_tabs

test "the keys move the cutter, resize it and cut, and repeat while they're held" {
  tab = open_sample(:pickled)
  press_each(tab, ["left", "left", "right", "up", "down", "down", "down", "q"])
  tab.key_down("e")
  for _ in 0..3 { tab.key_repeat("e") }

  tab.key_up("e")
  tab.press("c")
  ring = Ring { center: Point { x: 4370, y: 3360 }, radius: 1530 }
  expect shown_shares(tab) == counted_shares(:pickled, :ring(ring))
}

test "a focused slider keeps its arrows, and the other keys still work" {
  tab = open_sample(:toast)
  tab.press_in("Angle", "right")
  tab.press("e")
  expect tab.value("Angle") == "92"
}

test "a cut in the middle of a drag ends the drag" {
  tab = open_sample(:toast)
  point_on_road(tab, 100.0, 100.0)
  tab.pointer_down()
  tab.press("c")
  wait(2s)
  point_on_road(tab, 200.0, 100.0)
  tab.pointer_up()
  line = Line { pivot: Point { x: 4400, y: 0 }, dx: 0, dy: 1 }
  expect shown_shares(tab) == counted_shares(:toast, :line(line))
  expect tab.is_disabled("Cut and weigh")
}

test "no cut is made behind the help" {
  tab = open_sample(:toast)
  tab.click("How to play")
  tab.press("c")
  tab.click("Back to lunch")
  expect tries_used(tab) == 0
}

test "sliding the knife along its own length doesn't make it a new cut" {
  tab = open_sample(:sandwich)
  tab.press("c")
  wait(2s)
  press_each(tab, ["up", "c"])
  expect shown_scores(tab) == ["69", "–", "–"] and tab.is_disabled("Cut and weigh")
  press_each(tab, ["left", "c"])
  expect tries_used(tab) == 2
}

table key_for(nudge: Nudge) -> Str {
  :left  => "left"
  :right => "right"
  :up    => "up"
  :down  => "down"
  :less  => "q"
  :more  => "e"
}

test "the kitchen's presses win on the page" {
  set_time_limit(180s)
  (dish, seed) = each((Dish.sandwich, 4932), (Dish.pickled, 971))
  tab = open_link("/?lunch={dish.name}&seed={seed}")
  for nudge in kitchen.serve(dish, seed).way_to_win { tab.press(key_for(nudge)) }

  tab.press("c")
  expect stars_won(tab) == "3 stars"
}
