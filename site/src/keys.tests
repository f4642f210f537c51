import test_tabs { wait }
import ./cut { Point, Ring }
import ./kitchen
import ./menu { Dish }
import ./support/driving { open_link, open_sample, press_each }
import ./support/reading { canvas, shown_shares, stars_won }
import ./support/recount { counted_shares }

with test_tabs

test "the keys move the cutter, resize it and cut, and repeat while they're held" {
  tab = open_sample(:pickled)
  press_each(tab, ["left", "left", "right", "up", "down", "down", "down", "q"])
  tab.key_down("e")
  for _ in 0..3 { tab.key_repeat("e") }

  tab.key_up("e")
  tab.press("c")
  ring = Ring { center: Point { x: 4370, y: 3360 }, radius: 1530 }
  expect shown_shares(tab) == counted_shares(:pickled, :ring(ring))
}

test "a focused slider keeps its arrows, and the other keys still work" {
  tab = open_sample(:toast)
  tab.press_in("Angle", "right")
  tab.press("e")
  expect tab.value("Angle") == "92"
}

test "the slider keeps the focus from one try to the next" {
  tab = open_sample(:toast)
  tab.press_in("Angle", "c")
  wait(2s)
  tab.press("right")
  expect tab.value("Angle") == "91"
}

test "an arrow that's pressed just after a miss doesn't scroll the road away" {
  tab = open_sample(:toast)
  tab.resize(700, 600)
  top = tab.bounding_box(canvas).y
  press_each(tab, ["c", "down"])
  wait(500ms)
  expect tab.bounding_box(canvas).y == top
}

table key_for(nudge: Nudge) -> Str {
  :left  => "left"
  :right => "right"
  :up    => "up"
  :down  => "down"
  :less  => "q"
  :more  => "e"
}

test "the kitchen's presses win on the page" {
  set_time_limit(180s)
  (dish, seed) = each((Dish.sandwich, 4932), (Dish.pickled, 971))
  tab = open_link("/?lunch={dish.name}&seed={seed}")
  for nudge in kitchen.serve(dish, seed).way_to_win { tab.press(key_for(nudge)) }

  tab.press("c")
  expect stars_won(tab) == "3 stars"
}
