// No round weighs the same cut twice.
import test_tabs { wait }
import ./support/driving { cut_and_wait, cut_at, open_link, open_sample, press_each }
import ./support/reading { shown_scores, shown_shares, tries_used }
import ./support/served { sandwich_1 }

with test_tabs

test "the same cut isn't charged twice" {
  tab = open_sample(:sandwich)
  tab.double_click("Cut and weigh")
  wait(2s)
  tab.press("enter")
  expect shown_scores(tab) == ["69", "–", "–"]
  expect tab.is_visible("Already weighed as Cut 1. You have 2 left.")
  tab.type("Angle", "91")
  cut_and_wait(tab)
  expect tries_used(tab) == 2
}

test "any earlier cut is refused by its number, but half a turn is a new cut" {
  tab = open_link(sandwich_1)
  cut_at(tab, [38, 60])
  for (angle, number) in [(38, 1), (60, 2)] {
    tab.type("Angle", "{angle}")
    tab.press("c")
    expect tab.is_visible("Already weighed as Cut {number}. You have 1 left.")
    expect shown_scores(tab) == ["73", "31", "–"] and tab.is_disabled("Cut and weigh")
  }

  cut_at(tab, [218])
  expect shown_scores(tab) == ["73", "31", "73"]
  expect shown_shares(tab) == ["Mo: 332", "Bert: 568", "Mo: 381", "Bert: 219"]
}

test "sliding the knife along its own length doesn't make it a new cut" {
  tab = open_sample(:sandwich)
  tab.press("c")
  wait(2s)
  press_each(tab, ["up", "c"])
  expect shown_scores(tab) == ["69", "–", "–"] and tab.is_disabled("Cut and weigh")
  press_each(tab, ["left", "c"])
  expect tries_used(tab) == 2
}
