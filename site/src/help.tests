// How to play.
import test_tabs { role }
import ./support/driving { cut_at, open_link, open_sample, press_each }
import ./support/reading { tries_used }
import ./support/served { toast_9 }

with test_tabs

test "no cut is made behind the help" {
  tab = open_sample(:toast)
  tab.click("How to play")
  tab.press("c")
  tab.click("Back to lunch")
  expect tries_used(tab) == 0
}

test "the help gives the game's figures, and keeps the keys from the road until Escape" {
  tab = open_link(toast_9)
  cut_at(tab, [50])
  tab.click("How to play")
  for figures in [
    "You get 3 tries with the knife, and 5 with the ring.",
    "and 92 wins.",
    "give or take 4 crumbs",
  ] {
    expect tab.has_text(role(:dialog), figures)
  }

  press_each(tab, ["g", "e", "escape"])
  expect not tab.is_visible(role(:dialog))
  expect not tab.is_checked("Bread guide") and tab.is_visible("Costs a star")
  expect tab.value("Angle") == "50"
  tab.press("e")
  expect tab.value("Angle") == "51"
}
