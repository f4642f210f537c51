import test_tabs { BrowserTab, open_tab, wait }
import ./support/driving { cut_at, drag_on_road, open_sample, point_on_road, press_each }
import ./support/reading { canvas, slider, tries_used }
import ./support/served { sample_link }

with test_tabs

test "a drag that starts as soon as the page asks for a move isn't lost" {
  tab = open_sample(:toast)
  tab.press("c")
  expect tab.is_visible("Move the cut and try again. You have 2 left.")
  point_on_road(tab, 100.0, 100.0)
  tab.pointer_down()
  wait(2s)
  point_on_road(tab, 200.0, 100.0)
  tab.pointer_up()
  expect tab.is_enabled("Cut and weigh")
}

test "an arrow that's pressed just after a miss doesn't scroll the road away" {
  tab = open_sample(:toast)
  tab.resize(700, 600)
  top = tab.bounding_box(canvas).y
  press_each(tab, ["c", "down"])
  wait(500ms)
  expect tab.bounding_box(canvas).y == top
}

test "the slider keeps the focus from one try to the next" {
  tab = open_sample(:toast)
  tab.press_in("Angle", "c")
  wait(2s)
  tab.press("right")
  expect tab.value("Angle") == "91"
}

type Mover = handle | keys | slider

fn turn_from_90_to_91(tab: BrowserTab, mover: Mover) {
  match mover {
    :handle => drag_on_road(tab, (440.0, 530.0), (436.5, 530.0))
    :keys => tab.press("e")
    :slider => if tab.is_enabled("Angle") { tab.type("Angle", "91") }
  }
}

table Occasion     | has_try_left: Bool {
  roller_passing   | true
  just_missed      | true
  just_ran_out     | false
  asked_for_answer | false
}

// The knife is left where it rests, and no animation has had time to end.
fn open_at(occasion: Occasion) -> BrowserTab {
  tab = open_tab(sample_link(:toast))
  tab.set_frame_rate(10)
  match occasion {
    :roller_passing => {}
    :just_missed => cut_at(tab, [90])
    :just_ran_out => cut_at(tab, [80, 85, 90])
    :asked_for_answer => tab.click("Show answer")
  }

  tab
}

test "every control moves the cut at once if there's a try left, and none does otherwise" {
  set_time_limit(120s)
  (occasion, mover) = (each(Occasion.all), each(Mover.all))
  tab = open_at(occasion)
  turn_from_90_to_91(tab, mover)
  expect tab.value("Angle") == (if occasion.has_try_left { "91" } else { "90" })

  made = tries_used(tab)
  tab.press("c")
  expect tries_used(tab) == made + (if occasion.has_try_left { 1 } else { 0 })
}
