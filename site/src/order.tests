import test_tabs { BrowserTab, css, open_tab }

const apology = "That link doesn't name a lunch, so here's another."

fn link_in_play(tab: BrowserTab) -> Text {
  tab.click("Copy a link to this lunch")
  (tab.copied() else "").cut('?').1 else ""
}

test "a damaged link says so, until another lunch is served" with test_tabs {
  set_time_limit(120s)
  tab = open_tab(each("/?lunch=club&seed=9.", "/?lunch=soup&seed=9", "/?lunch=club", "/?seed=9"))
  expect tab.texts(css("h2")) == ["Cheese on toast"] and tab.is_visible(apology)
  tab.click("Lunch 2: Cheese sandwich")
  expect not tab.is_visible(apology)
}

test "a plain visit and a good link say nothing" with test_tabs {
  set_time_limit(120s)
  for address in ["/", "/?x=1"] { expect not open_tab(address).is_visible(apology) }

  for address in ["/?lunch=club&seed=9", "/?seed=9&x=1&lunch=club"] {
    tab = open_tab(address)
    expect link_in_play(tab) == "lunch=club&seed=9" and not tab.is_visible(apology)
  }
}
