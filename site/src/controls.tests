import test_tabs { css, wait }
import ./helpers { drag_on_road, open_lunch }

with test_tabs

test "Enter, pressed twice for a new lunch, doesn't cut it" {
  tab = open_lunch(:toast)
  tab.set_reduced_motion(true)
  tab.click("Show answer")
  tab.press_in("Another helping", "enter")
  wait(200ms)
  tab.press("enter")
  expect tab.count(css(".attempts .made")) == 0

  wait(500ms)
  tab.press("enter")
  expect tab.count(css(".attempts .made")) == 1
}

test "holding C down spends only one try" {
  tab = open_lunch(:toast)
  tab.key_down("c")
  wait(2s)
  drag_on_road(tab, (100.0, 100.0), (103.0, 100.0))
  tab.key_repeat("c")
  expect tab.count(css(".attempts .made")) == 1

  tab.key_up("c")
  tab.press("c")
  expect tab.count(css(".attempts .made")) == 2
}

test "a double click for the answer doesn't skip the sweep" {
  tab = open_lunch(:toast)
  tab.double_click("Show answer")
  expect tab.texts(css("h4")) == ["Searching for a fair cut…"]
}
