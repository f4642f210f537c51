// How to play.
import test_tabs
import ./support/driving { open_sample }
import ./support/reading { tries_used }

with test_tabs

test "no cut is made behind the help" {
  tab = open_sample(:toast)
  tab.click("How to play")
  tab.press("c")
  tab.click("Back to lunch")
  expect tries_used(tab) == 0
}
