import test_tabs { css, wait }
import ./menu { Dish }
import ./support/driving { aim_at_answer, cut_and_wait, cut_at, open_link, open_sample }
import ./support/reading { dish_title, remarks, shown_scores, shown_shares, tries_used, tries_won }
import ./support/recount { counted_shares }
import ./support/served { sandwich_1 }

with test_tabs

test "the scales give nothing away until a cut, and then show its true shares" {
  dish = each(Dish.sandwich, Dish.ploughmans)
  tab = open_sample(dish)
  expect shown_shares(tab).all(share => share.ends_with("?"))
  cut_and_wait(tab)
  expect shown_shares(tab) == counted_shares(dish, dish.tool().resting_cut())
}

test "a miss is scored by its worst food, whose seesaw dips on the heavy side" {
  tab = open_sample(:sandwich)
  cut_and_wait(tab)
  expect shown_shares(tab) == ["Mo: 493", "Bert: 407", "Mo: 393", "Bert: 207"]
  expect tab.texts(css(".food")) == ["Bread 900 crumbs", "Cheese 600 crumbs"]
  expect remarks(tab) == ["Looks fine to me.", "Bit light on cheese here."]
  expect tab.is_visible("Move the cut and try again. You have 2 left.")
  expect tab.is_visible("You scored 69, and 92 wins")
  expect tab.is_visible("The cheese was least fair: Mo got 186 more crumbs.")
  expect shown_scores(tab) == ["69", "–", "–"]
  expect tab.attribute(css(".food-cheese .share"), "style") == "width: 65.5%;"
  expect tab.attribute(css(".food-cheese .beam"), "style") == "rotate: -3.875deg;"
}

test "the same cut isn't charged twice" {
  tab = open_sample(:sandwich)
  tab.double_click("Cut and weigh")
  wait(2s)
  tab.press("enter")
  expect shown_scores(tab) == ["69", "–", "–"]
  expect tab.is_visible("Already weighed as Cut 1. You have 2 left.")
  tab.type("Angle", "91")
  cut_and_wait(tab)
  expect tries_used(tab) == 2
}

test "any earlier cut is refused by its number, but half a turn is a new cut" {
  tab = open_link(sandwich_1)
  cut_at(tab, [38, 60])
  for (angle, number) in [(38, 1), (60, 2)] {
    tab.type("Angle", "{angle}")
    tab.press("c")
    expect tab.is_visible("Already weighed as Cut {number}. You have 1 left.")
    expect shown_scores(tab) == ["73", "31", "–"] and tab.is_disabled("Cut and weigh")
  }

  cut_at(tab, [218])
  expect shown_scores(tab) == ["73", "31", "73"]
  expect shown_shares(tab) == ["Mo: 332", "Bert: 568", "Mo: 381", "Bert: 219"]
}

test "every dish can be won with the page's own controls, and leads to the next" {
  set_time_limit(180s)
  dish = each(Dish.all)
  tab = open_sample(dish)
  aim_at_answer(tab, dish)
  tab.click("Cut and weigh")
  expect tries_won(tab) == 1
  expect tab.count(css(".tick")) == (if dish.number() > 4 { 3 } else { 2 })

  wait(3s)
  tab.click(if dish == :special { "Another helping" } else { "Next lunch" })
  expect dish_title(tab) == Dish.all[min(dish.number(), 7)].title
  expect tries_used(tab) == 0
}

test "after three misses, the same dish is offered again" {
  tab = open_sample(:sandwich)
  for angle in ["80", "85", "90"] {
    tab.type("Angle", angle)
    cut_and_wait(tab)
  }

  tab.click("Another helping")
  expect dish_title(tab) == "Cheese sandwich"
  expect shown_scores(tab) == ["–", "–", "–"]
}
