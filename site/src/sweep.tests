// The sweep that shows the answer: on the road, on the scales and on the graph.
import test_tabs { TestColor, css, wait }
import ./menu { Dish }
import ./support/driving { aim_at_answer, cut_at, drag_on_road, open_link, open_sample }
import ./support/reading {
  color_on_road, commentary_lines, curve, main_button, old_figures, scales_caption, shown_scores,
  shown_shares, stars_kept, tries_used,
}
import ./support/recount { counted_for_mo, counted_shares }
import ./support/served { pickled_14, sample_lunch }

with test_tabs

test "the sweep keeps the bread halved, and stops at the lunch's checked answer" {
  dish = each(Dish.sandwich, Dish.ploughmans)
  (tab, lunch) = (open_sample(dish), sample_lunch(dish))
  tab.click("Show answer")
  var seen = Set<List<Text>>()
  for _ in 0..3 {
    expect shown_shares(tab)[..2] == ["Mo: 450", "Bert: 450"]
    seen.add(shown_shares(tab))
    wait(1800ms)
  }

  expect seen.size == 3
  expect shown_shares(tab) == counted_shares(dish, lunch.answer)
  for portion in lunch.portions {
    percent = 100.0 * F64(counted_for_mo(portion, lunch.answer)) / F64(portion.crumbs.size)
    expect curve(tab, portion.food.name).last() == "280.0,{(100.0 - percent).to_fixed(1)}"
  }

  scores = lunch.portions.map(portion => {
    (mo, total) = (counted_for_mo(portion, lunch.answer), portion.crumbs.size)
    200 * min(mo, total - mo) / total
  })

  expect scales_caption(tab) == "The green cut scores {scores.sorted()[0]}"

  center = lunch.answer.center()
  edge = center.x + (if lunch.answer is :ring(ring) { Int(ring.radius) } else { 0 })
  mint = TestColor { r: 0x4b, g: 0xe3, b: 0xac, a: 255 }
  expect color_on_road(tab, F64(edge) / 10.0, F64(center.y) / 10.0) == mint
}

test "the sweep follows a win by itself, and can be skipped and watched again" {
  tab = open_sample(:sandwich)
  aim_at_answer(tab, :sandwich)
  tab.click("Cut and weigh")
  own = shown_shares(tab).map(share => share.replace("Mo:", "was").replace("Bert:", "was"))
  wait(3s)
  tab.click("Skip ahead")
  expect old_figures(tab) == own
  expect shown_shares(tab) == counted_shares(:sandwich, sample_lunch(:sandwich).answer)

  wait(600ms)
  tab.click("Watch again")
  expect scales_caption(tab) == "Searching for a fair cut…"
  expect curve(tab, "bread") == ["0.0,50.0"]
  mo = shown_shares(tab)[2].strip_prefix("Mo: ")?.to_float() else panic("no count")
  expect mo > 324.0 and curve(tab, "cheese") == ["0.0,{(100.0 - mo / 6.0).to_fixed(1)}"]
}

test "the sweep follows the ring's fifth miss by itself, and the round earns nothing" {
  set_time_limit(120s)
  tab = open_link(pickled_14)
  expect tab.is_visible("Halve all three with one ring")
  cut_at(tab, [100, 150, 200])
  expect tab.is_visible("Costs a star")
  cut_at(tab, [250])
  expect tab.is_visible("Free now")
  cut_at(tab, [300])
  expect shown_scores(tab) == ["1", "2", "22", "67", "24"]

  wait(3s)
  expect scales_caption(tab) == "Searching for a fair cut…"
  expect commentary_lines(tab).last()
    == "The green ring keeps the bread and cheese fair. It roams until the pickle is too."

  wait(5s)
  expect scales_caption(tab) == "The green cut scores 98"
  expect tab.texts(main_button) == ["Another helping"]
  for dish in Dish.all { expect stars_kept(tab, dish) == "0 stars" }
}

test "no key, drag or wait brings back a cut once the answer has been shown" {
  set_time_limit(120s)
  dish = each(Dish.toast, Dish.sandwich)
  tab = open_sample(dish)
  aim_at_answer(tab, dish)
  expect tab.is_visible("Cut and weigh")
  for button in ["Show answer", "Skip ahead", "Watch again"] {
    tab.click(button)
    tab.press("c")
    wait(600ms)
  }

  wait(12s)
  drag_on_road(tab, (20.0, 20.0), (21.0, 20.0))
  tab.press_in("Watch again", "c")
  expect tries_used(tab) == 0 and not tab.is_visible("Cut and weigh")
  expect tab.is_disabled("Angle") and stars_kept(tab, dish) == "0 stars"
}

test "picking another lunch stops the sweep" {
  tab = open_sample(:sandwich)
  tab.click("Show answer")
  wait(4500ms)
  tab.click(css(".dish", showing: "5"))
  wait(6s)
  expect tab.is_enabled("Radius") and tab.count(css(".chart")) == 0
}
