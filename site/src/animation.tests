// What waits for the roller or the weighing, and what cuts them short.
import test_tabs { BrowserTab, open_tab, wait }
import ./support/driving { cut_at, drag_on_road }
import ./support/reading { is_blade, slider, tries_used }
import ./support/served { sample_link }

with test_tabs

test "nothing can be cut until the roller has passed" {
  tab = open_tab("/")
  tab.set_frame_rate(10)
  expect tab.is_disabled("Cut and weigh") and not is_blade(tab, 440.0, 8.0)
  wait(3s)
  expect tab.is_enabled("Cut and weigh") and is_blade(tab, 440.0, 8.0)
}

test "there's no roller for someone who has asked for less motion" {
  tab = open_tab("/")
  tab.set_reduced_motion(true)
  tab.reload()
  expect tab.is_enabled("Cut and weigh")
}

type Mover = handle | keys | slider

fn turn_from_90_to_91(tab: BrowserTab, mover: Mover) {
  match mover {
    :handle => drag_on_road(tab, (440.0, 530.0), (436.5, 530.0))
    :keys => tab.press("e")
    :slider => if tab.is_enabled("Angle") { tab.type("Angle", "91") }
  }
}

table Occasion     | has_try_left: Bool {
  roller_passing   | true
  just_missed      | true
  just_ran_out     | false
  asked_for_answer | false
}

// The knife is left where it rests, and no animation has had time to end.
fn open_at(occasion: Occasion) -> BrowserTab {
  tab = open_tab(sample_link(:toast))
  tab.set_frame_rate(10)
  match occasion {
    :roller_passing => {}
    :just_missed => cut_at(tab, [90])
    :just_ran_out => cut_at(tab, [80, 85, 90])
    :asked_for_answer => tab.click("Show answer")
  }

  tab
}

test "every control moves the cut at once if there's a try left, and none does otherwise" {
  set_time_limit(120s)
  (occasion, mover) = (each(Occasion.all), each(Mover.all))
  tab = open_at(occasion)
  turn_from_90_to_91(tab, mover)
  expect tab.value("Angle") == (if occasion.has_try_left { "91" } else { "90" })

  made = tries_used(tab)
  tab.press("c")
  expect tries_used(tab) == made + (if occasion.has_try_left { 1 } else { 0 })
}
