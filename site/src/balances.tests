// What the scales show of a cut.
import test_tabs { css }
import ./menu { Dish }
import ./support/driving { cut_and_wait, open_sample }
import ./support/reading { remarks, shown_scores, shown_shares }
import ./support/recount { counted_shares }

with test_tabs

test "the scales give nothing away until a cut, and then show its true shares" {
  dish = each(Dish.sandwich, Dish.ploughmans)
  tab = open_sample(dish)
  expect shown_shares(tab).all(share => share.ends_with("?"))
  cut_and_wait(tab)
  expect shown_shares(tab) == counted_shares(dish, dish.tool().resting_cut())
}

test "a miss is scored by its worst food, whose seesaw dips on the heavy side" {
  tab = open_sample(:sandwich)
  cut_and_wait(tab)
  expect shown_shares(tab) == ["Mo: 493", "Bert: 407", "Mo: 393", "Bert: 207"]
  expect tab.texts(css(".food")) == ["Bread 900 crumbs", "Cheese 600 crumbs"]
  expect remarks(tab) == ["Looks fine to me.", "Bit light on cheese here."]
  expect tab.is_visible("Move the cut and try again. You have 2 left.")
  expect tab.is_visible("You scored 69, and 92 wins")
  expect tab.is_visible("The cheese was least fair: Mo got 186 more crumbs.")
  expect shown_scores(tab) == ["69", "–", "–"]
  expect tab.attribute(css(".food-cheese .share"), "style") == "width: 65.5%;"
  expect tab.attribute(css(".food-cheese .beam"), "style") == "rotate: -3.875deg;"
}
