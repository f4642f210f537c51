// What fits on a small screen.
import test_tabs { BrowserTab, css }
import ./support/driving { aim_at_answer, cut_and_wait, drag_on_road, open_link, open_sample }
import ./support/reading { tries_won }
import ./support/served { pickled_14 }

with test_tabs

test "the page fits a phone, and a lunch can be won there" {
  tab = open_sample(:pickled)
  tab.resize(340, 700, pixel_ratio: 3.0)
  aim_at_answer(tab, :pickled)
  cut_and_wait(tab)
  expect tries_won(tab) == 1
  expect not tab.overflows_horizontally(css("html"))
}

fn expect_all_in_view(tab: BrowserTab) {
  for part in ["h1", "canvas", ".controls", ".commentary"] {
    box = tab.bounding_box(css(part))
    expect box.y >= 0.0 and box.y + box.height <= 800.0
  }

  expect not tab.overflows_horizontally(css("html"))
}

test "a phone shows the road, the controls and the verdict together, all through a round" {
  set_time_limit(120s)
  tab = open_link(pickled_14)
  tab.resize(390, 800)
  tab.click("Bread guide")
  drag_on_road(tab, (400.0, 400.0), (870.0, 10.0))
  expect_all_in_view(tab)
  for control in ["Bread guide", "Cut and weigh", "Bread guide", "Cut 1", "Show answer"] {
    tab.click(control)
    expect_all_in_view(tab)
  }
}

test "the main button is in view on a small laptop" {
  tab = open_sample(:pickled)
  tab.resize(1366, 650)
  button = tab.bounding_box("Cut and weigh")
  expect button.y + button.height <= 650.0
}
