import test_tabs { BrowserTab, css, open_tab, wait }
import ./menu { Dish }
import ./support/driving { aim_at_answer, cut_and_wait, drag_on_road, open_link, open_sample }
import ./support/reading { canvas, dish_title, stars_kept, stars_won, tries_used, tries_won }
import ./support/served { pickled_14 }

with test_tabs

test "any lunch can be picked from the menu" {
  tab = open_tab("/")
  expect dish_title(tab) == "Cheese on toast"
  tab.click("Lunch 6: Ploughman's")
  expect dish_title(tab) == "Ploughman's"
}

test "picking a dish again doesn't bring back the lunch whose answer was shown" {
  tab = open_sample(:toast)
  var links = Set<Text?>(), sweeps = Set<Text?>()
  for button in ["Another helping", "Lunch 1: Cheese on toast", "Another helping"] {
    for step in ["Show answer", "Skip ahead", "Copy a link to this lunch"] {
      tab.click(step)
      wait(600ms)
    }

    links.add(tab.copied())
    sweeps.add(tab.attribute(css(".curve-cheese"), "points"))
    tab.click(button)
  }

  expect links.size == 3 and sweeps.size == 3
}

fn win_toast(tab: BrowserTab) {
  aim_at_answer(tab, :toast)
  tab.click("Cut and weigh")
}

test "stars outlast a reload, which serves the first dish that hasn't been won" {
  tab = open_sample(:toast)
  cut_and_wait(tab)
  win_toast(tab)
  expect stars_won(tab) == "2 stars"

  tab.visit("/")
  expect dish_title(tab) == "Cheese sandwich"
  expect stars_kept(tab, :toast) == "2 stars"
  expect stars_kept(tab, :sandwich) == "0 stars"
}

test "once every dish has been won, a reload serves the first" {
  tab = open_tab("/")
  entries = Dish.all.map(dish => "\"{dish.name}\":1").join(",")
  tab.store(:local, "record", `{"stars":{` + entries + "}}")
  tab.reload()
  expect tab.texts(css("nav .earned")).join("") == "★★★★★★★★"
  expect dish_title(tab) == "Cheese on toast"
}

test "the cutter has five tries, and a win at the last keeps one star for that dish alone" {
  set_time_limit(120s)
  tab = open_sample(:pickled)
  for radius in 50..54 {
    tab.type("Radius", "{radius}")
    cut_and_wait(tab)
  }

  aim_at_answer(tab, :pickled)
  tab.click("Cut and weigh")
  expect tries_used(tab) == 5
  expect stars_won(tab) == "1 star"
  expect tab.texts(css("nav .earned")) == ["", "", "", "", "★", "", "", ""]
}

test "a linked lunch can be replayed for stars, even once its answer has been shown" {
  tab = open_sample(:toast)
  tab.click("Show answer")
  tab.reload()
  tab.click(canvas)
  win_toast(tab)
  expect stars_kept(tab, :toast) == "3 stars"
}

test "a poorer win in another tab takes no stars away" {
  (slow, quick) = (open_sample(:toast), open_sample(:toast))
  cut_and_wait(slow)
  win_toast(quick)
  win_toast(slow)
  expect stars_won(slow) == "2 stars"
  for tab in [slow, quick] { expect stars_kept(tab, :toast) == "3 stars" }
}

test "the game goes on if the saved record is damaged and storage is full" {
  tab = open_sample(:toast)
  tab.store(:local, "record", `{"stars":{"toast":99}}`)
  tab.set_storage_full(true)
  expect stars_kept(tab, :toast) == "0 stars"
  win_toast(tab)
  expect stars_won(tab) == "3 stars"
}

test "the page fits a phone, and a lunch can be won there" {
  tab = open_sample(:pickled)
  tab.resize(340, 700, pixel_ratio: 3.0)
  aim_at_answer(tab, :pickled)
  cut_and_wait(tab)
  expect tries_won(tab) == 1
  expect not tab.overflows_horizontally(css("html"))
}

fn expect_all_in_view(tab: BrowserTab) {
  for part in ["h1", "canvas", ".controls", ".commentary"] {
    box = tab.bounding_box(css(part))
    expect box.y >= 0.0 and box.y + box.height <= 800.0
  }

  expect not tab.overflows_horizontally(css("html"))
}

test "a phone shows the road, the controls and the verdict together, all through a round" {
  set_time_limit(120s)
  tab = open_link(pickled_14)
  tab.resize(390, 800)
  tab.click("Bread guide")
  drag_on_road(tab, (400.0, 400.0), (870.0, 10.0))
  expect_all_in_view(tab)
  for control in ["Bread guide", "Cut and weigh", "Bread guide", "Cut 1", "Show answer"] {
    tab.click(control)
    expect_all_in_view(tab)
  }
}

test "the main button is in view on a small laptop" {
  tab = open_sample(:pickled)
  tab.resize(1366, 650)
  button = tab.bounding_box("Cut and weigh")
  expect button.y + button.height <= 650.0
}

test "random use never breaks the page" {
  set_time_limit(180s)
  tab = open_sample(:toast)
  tab.run_random_steps(40)
}
