import test_tabs { css, open_tab }

with test_tabs

test "any lunch can be picked from the menu" {
  tab = open_tab("/")
  expect tab.texts(css("h2")) == ["Cheese on toast"]
  tab.click("Lunch 6: Ploughman's")
  expect tab.texts(css("h2")) == ["Ploughman's"]
}
