// Which lunch comes next: by the menu, after a win, and after a loss.
import test_tabs { css, open_tab, wait }
import ./support/driving { aim_at_answer, cut_and_wait, open_sample }
import ./support/reading { dish_title, shown_scores, tries_used, tries_won }

with test_tabs

test "any lunch can be picked from the menu" {
  tab = open_tab("/")
  expect dish_title(tab) == "Cheese on toast"
  tab.click("Lunch 6: Ploughman's")
  expect dish_title(tab) == "Ploughman's"
}

test "picking a dish again doesn't bring back the lunch whose answer was shown" {
  tab = open_sample(:toast)
  var links = Set<Text?>(), sweeps = Set<Text?>()
  for button in ["Another helping", "Lunch 1: Cheese on toast", "Another helping"] {
    for step in ["Show answer", "Skip ahead", "Copy a link to this lunch"] {
      tab.click(step)
      wait(600ms)
    }

    links.add(tab.copied())
    sweeps.add(tab.attribute(css(".curve-cheese"), "points"))
    tab.click(button)
  }

  expect links.size == 3 and sweeps.size == 3
}

test "every dish can be won with the page's own controls, and leads to the next" {
  set_time_limit(180s)
  dish = each(Dish.all)
  tab = open_sample(dish)
  aim_at_answer(tab, dish)
  tab.click("Cut and weigh")
  expect tries_won(tab) == 1
  expect tab.count(css(".tick")) == (if dish.number() > 4 { 3 } else { 2 })

  wait(3s)
  tab.click(if dish == :special { "Another helping" } else { "Next lunch" })
  expect dish_title(tab) == Dish.all[min(dish.number(), 7)].title
  expect tries_used(tab) == 0
}

test "after three misses, the same dish is offered again" {
  tab = open_sample(:sandwich)
  for angle in ["80", "85", "90"] {
    tab.type("Angle", angle)
    cut_and_wait(tab)
  }

  tab.click("Another helping")
  expect dish_title(tab) == "Cheese sandwich"
  expect shown_scores(tab) == ["–", "–", "–"]
}
