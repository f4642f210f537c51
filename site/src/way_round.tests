import test_tabs { BrowserTab, wait }
import ./aim
import ./menu { Dish }
import ./support/driving { cut_at, open_link }
import ./support/reading {
  color_on_road, curve, is_tinted_for_mo, old_figures, remarks, scales_caption, shown_scores,
  shown_shares, stars_kept,
}
import ./support/served { pickled_14, toast_9 }
import ./vector { Vector, line_through }

fn ends_at(dish: Dish, seed: Int, knife_degrees: F64) -> Int {
  serving = kitchen.serve(dish, seed)
  var play = Play(serving.lunch, has_roller: false)
  expect play.make_cut(:line(line_through(vector.road / 2.0, knife_degrees.to_radians())))
  aim.setting(as_shown(serving, play).last() else panic("there's no sweep"))
}

// Unturned, this sweep ends at exactly 303°.
test ends_at {
  :sandwich, 31, 303.0  => 303
  :sandwich, 31, 0.0    => 303
  :sandwich, 31, 33.0   => 303
  :sandwich, 31, 33.02  => 123
  :sandwich, 31, 123.0  => 123
  :sandwich, 31, 212.98 => 123
  :sandwich, 31, 213.0  => 303
}

// Looks for green on each side of a cut's pivot. Only the tints tell which way a line points.
fn is_green_along(tab: BrowserTab, cut: Cut, degrees: F64) -> Bool {
  [-80.0, 80.0].all(distance => {
    spot = Vector.of(cut.center()) + Vector.toward(degrees.to_radians()) * distance
    color = color_on_road(tab, spot.x, spot.y)
    Int(color.g) - color.r > 60
  })
}

fn has_mo_below(tab: BrowserTab) -> Bool {
  is_below = is_tinted_for_mo(tab, 300.0, 652.0)
  expect is_tinted_for_mo(tab, 300.0, 8.0) != is_below
  is_below
}

// The graph has "all" at 0 and "none" at 100.
fn cheese_percents(tab: BrowserTab) -> List<F64> {
  curve(tab, "cheese").map(point => 100.0 - (point.cut(',').1?.to_float() else panic("no height")))
}

test "after a win, the green line ends on it with Mo on the same side" with test_tabs {
  set_time_limit(120s)
  (start, end, is_mo_below) = each((340, 33, true), (160, 213, false))
  (tab, serving) = (open_link(toast_9), kitchen.serve(:toast, 9))
  cut_at(tab, [end])
  wait(2700ms)
  expect is_green_along(tab, serving.sweep[0], F64(start)) and has_mo_below(tab) == is_mo_below

  wait(5s)
  expect is_green_along(tab, serving.lunch.answer, F64(end)) and has_mo_below(tab) == is_mo_below
  expect scales_caption(tab) == "The green cut scores 100"
  percents = cheese_percents(tab)
  expect percents.size == serving.sweep.size and percents.last() == 50.0
  if is_mo_below {
    expect percents[0] < 46.0 and old_figures(tab) == ["was 451", "was 449", "was 297", "was 303"]
  } else {
    expect percents[0] > 54.0 and old_figures(tab) == ["was 449", "was 451", "was 303", "was 297"]
  }

  expect shown_scores(tab) == ["99", "–", "–"]
  expect stars_kept(tab, :toast) == "3 stars"
}

const sandwich_31 = "/?lunch=sandwich&seed=31"

// Mo is on the left at 123°, and on the right at 303°.
fn expect_sandwich_ended(tab: BrowserTab, degrees: F64, cheese_for_mo: Int) {
  expect tab.is_visible("Watch again")
  expect is_green_along(tab, kitchen.serve(:sandwich, 31).lunch.answer, degrees)
  expect is_tinted_for_mo(tab, 100.0, 8.0) == (degrees == 123.0)
  expect is_tinted_for_mo(tab, 780.0, 652.0) == (degrees == 303.0)
  expect shown_shares(tab)
    == ["Mo: 450", "Bert: 450", "Mo: {cheese_for_mo}", "Bert: {600 - cheese_for_mo}"]
}

test "only the picked try counts, and a replay or a skip ends the same way" with test_tabs {
  set_time_limit(120s)
  tab = open_link(sandwich_31)
  cut_at(tab, [50])
  tab.type("Angle", "300")
  tab.click("Show answer")
  wait(5500ms)
  expect_sandwich_ended(tab, 123.0, 301)
  expect shown_scores(tab) == ["17", "–", "–"]
  expect old_figures(tab)[2..] == ["was 52", "was 548"]

  tab.click("Watch again")
  expect cheese_percents(tab) == [0.0]
  wait(600ms)
  tab.click("Skip ahead")
  expect_sandwich_ended(tab, 123.0, 301)
}

test "picking another try turns a finished sweep, and starts no new one" with test_tabs {
  set_time_limit(120s)
  tab = open_link(sandwich_31)
  cut_at(tab, [32, 34])
  tab.click("Show answer")
  wait(5500ms)
  expect_sandwich_ended(tab, 123.0, 301)
  expect old_figures(tab)[2] == "was 141" and cheese_percents(tab)[0] == 0.0

  tab.click("Cut 1")
  expect_sandwich_ended(tab, 303.0, 299)
  expect old_figures(tab)[2] == "was 160" and cheese_percents(tab)[0] == 100.0
  expect shown_scores(tab) == ["18", "20", "–"]
}

test "picking another try turns a running sweep at once, and it ends on time" with test_tabs {
  set_time_limit(120s)
  tab = open_link(sandwich_31)
  cut_at(tab, [32, 34])
  tab.click("Show answer")
  wait(1880ms)
  was_mo_below = is_tinted_for_mo(tab, 100.0, 652.0)
  (shares, steps) = (shown_shares(tab), cheese_percents(tab).size)
  expect remarks(tab)[0] == "Oi, that's my cheese!"

  tab.click("Cut 1")
  expect shown_shares(tab)[2] == shares[3].replace("Bert", "Mo")
  expect remarks(tab) == ["Looks fine to me.", "Bit light on cheese here."]
  expect cheese_percents(tab).size == steps and cheese_percents(tab)[0] == 100.0
  expect is_tinted_for_mo(tab, 100.0, 652.0) != was_mo_below

  wait(2700ms)
  expect tab.is_visible("Skip ahead")
  wait(500ms)
  expect_sandwich_ended(tab, 303.0, 299)
}

test "with no cut weighed, the sweep isn't turned" with test_tabs {
  tab = open_link(sandwich_31)
  tab.type("Angle", "120")
  tab.click("Show answer")
  wait(5500ms)
  expect_sandwich_ended(tab, 303.0, 299)
  expect old_figures(tab).is_empty()
}

test "Mo stays inside the green ring" with test_tabs {
  tab = open_link(pickled_14)
  cut_at(tab, [254])
  tab.click("Show answer")
  wait(5500ms)
  expect shown_shares(tab)
    == ["Mo: 450", "Bert: 450", "Mo: 306", "Bert: 294", "Mo: 152", "Bert: 148"]
  expect not is_tinted_for_mo(tab, 8.0, 8.0)
}

// This one passes over a crumb of bread at 270°, and two at 0°.
test "a turned sweep keeps the bread's curve flat where it runs over crumbs" with test_tabs {
  tab = open_link("/?lunch=toast&seed=1")
  cut_at(tab, [180])
  tab.click("Show answer")
  wait(600ms)
  tab.click("Skip ahead")
  expect cheese_percents(tab)[0] < 46.0
  expect curve(tab, "bread").count(point => point.ends_with(",50.0")) == 253
}

test "an answer that runs through a crumb swaps the shares exactly when it's turned"
    with test_tabs {
  set_time_limit(120s)
  tab = open_link("/?lunch=toast&seed=29")
  cut_at(tab, [10, 190])
  expect shown_scores(tab) == ["36", "36", "–"]
  tab.click("Show answer")
  wait(5500ms)
  expect shown_shares(tab) == ["Mo: 450", "Bert: 450", "Mo: 302", "Bert: 298"]
  expect scales_caption(tab) == "The green cut scores 99"

  tab.click("Cut 1")
  expect shown_shares(tab) == ["Mo: 450", "Bert: 450", "Mo: 298", "Bert: 302"]
  expect scales_caption(tab) == "The green cut scores 99"
}
