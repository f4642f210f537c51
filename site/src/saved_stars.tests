// The stars that the browser keeps. round.tests has how many a win earns.
import test_tabs { BrowserTab, css, open_tab }
import ./menu { Dish }
import ./support/driving { aim_at_answer, cut_and_wait, open_sample }
import ./support/reading { canvas, dish_title, stars_kept, stars_won, tries_used }

with test_tabs

fn win_toast(tab: BrowserTab) {
  aim_at_answer(tab, :toast)
  tab.click("Cut and weigh")
}

test "stars outlast a reload, which serves the first dish that hasn't been won" {
  tab = open_sample(:toast)
  cut_and_wait(tab)
  win_toast(tab)
  expect stars_won(tab) == "2 stars"

  tab.visit("/")
  expect dish_title(tab) == "Cheese sandwich"
  expect stars_kept(tab, :toast) == "2 stars"
  expect stars_kept(tab, :sandwich) == "0 stars"
}

test "once every dish has been won, a reload serves the first" {
  tab = open_tab("/")
  entries = Dish.all.map(dish => "\"{dish.name}\":1").join(",")
  tab.store(:local, "record", `{"stars":{` + entries + "}}")
  tab.reload()
  expect tab.texts(css("nav .earned")).join("") == "★★★★★★★★"
  expect dish_title(tab) == "Cheese on toast"
}

test "the cutter has five tries, and a win at the last keeps one star for that dish alone" {
  set_time_limit(120s)
  tab = open_sample(:pickled)
  for radius in 50..54 {
    tab.type("Radius", "{radius}")
    cut_and_wait(tab)
  }

  aim_at_answer(tab, :pickled)
  tab.click("Cut and weigh")
  expect tries_used(tab) == 5
  expect stars_won(tab) == "1 star"
  expect tab.texts(css("nav .earned")) == ["", "", "", "", "★", "", "", ""]
}

test "a linked lunch can be replayed for stars, even once its answer has been shown" {
  tab = open_sample(:toast)
  tab.click("Show answer")
  tab.reload()
  tab.click(canvas)
  win_toast(tab)
  expect stars_kept(tab, :toast) == "3 stars"
}

test "a poorer win in another tab takes no stars away" {
  (slow, quick) = (open_sample(:toast), open_sample(:toast))
  cut_and_wait(slow)
  win_toast(quick)
  win_toast(slow)
  expect stars_won(slow) == "2 stars"
  for tab in [slow, quick] { expect stars_kept(tab, :toast) == "3 stars" }
}

test "the game goes on if the saved record is damaged and storage is full" {
  tab = open_sample(:toast)
  tab.store(:local, "record", `{"stars":{"toast":99}}`)
  tab.set_storage_full(true)
  expect stars_kept(tab, :toast) == "0 stars"
  win_toast(tab)
  expect stars_won(tab) == "3 stars"
}
