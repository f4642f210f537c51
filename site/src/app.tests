import test_tabs { css, open_tab }

with test_tabs

test "any lunch can be picked from the menu" {
  tab = open_tab("/")
  expect tab.texts(css("h2")) == ["Cheese on toast"]
  tab.click("Lunch 6: Ploughman's")
  expect tab.texts(css("h2")) == ["Ploughman's"]
}

test "a link serves its lunch until the player moves on, and can be copied" {
  tab = open_tab("/?lunch=club&seed=41")
  expect tab.texts(css("h2")) == ["Club sandwich"]
  tab.click("Copy a link to this lunch")
  expect (tab.copied() else "").ends_with("/?lunch=club&seed=41")
  tab.click("Lunch 2: Cheese sandwich")
  expect tab.address() == "/"
}

test "a damaged link serves the first lunch" {
  tab = open_tab(
    each("/?lunch=soup&seed=1", "/?lunch=club", "/?lunch=club&seed=99999999999999999999")
  )
  expect tab.texts(css("h2")) == ["Cheese on toast"]
}
