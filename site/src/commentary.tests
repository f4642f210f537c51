import test_tabs { css }
import ./support/driving { cut_at, open_link }
import ./support/reading { commentary_lines, remarks, shown_shares, tries_won }
import ./support/served { pickled_14, sandwich_1, toast_9 }

with test_tabs

test "no pickle at all is worse than a little bread" {
  tab = open_link("/?lunch=club&seed=5")
  cut_at(tab, [150])
  expect shown_shares(tab) == ["Mo: 3", "Bert: 897", "Mo: 120", "Bert: 480", "Mo: 0", "Bert: 300"]
  expect tab.is_visible("You scored 0, and 92 wins")
  expect tab.is_visible("The pickle was least fair: Bert got 300 more crumbs.")
  expect remarks(tab) == ["I brought that pickle!", "No complaints here."]
}

test "the worker who's named is the one who got more of the least fair food" {
  tab = open_link(sandwich_1)
  cut_at(tab, [38])
  expect shown_shares(tab) == ["Mo: 568", "Bert: 332", "Mo: 219", "Bert: 381"]
  expect tab.is_visible("You scored 73, and 92 wins")
  expect tab.is_visible("The cheese was least fair: Bert got 162 more crumbs.")
  expect remarks(tab) == ["Oi, that's my cheese!", "Call that half the bread?"]
}

test "the slightest difference decides both the complaint and the verdict" {
  tab = open_link("/?lunch=sandwich&seed=10")
  cut_at(tab, [37])
  expect shown_shares(tab) == ["Mo: 371", "Bert: 529", "Mo: 247", "Bert: 353"]
  expect tab.is_visible("You scored 82, and 92 wins")
  expect remarks(tab) == ["Oi, that's my cheese!", "No complaints here."]
  expect tab.is_visible("The cheese was least fair: Bert got 106 more crumbs.")
}

test "a win names its least fair food too, and nobody complains" {
  tab = open_link(toast_9)
  cut_at(tab, [33])
  expect shown_shares(tab) == ["Mo: 451", "Bert: 449", "Mo: 297", "Bert: 303"]
  expect tab.is_visible("Fair shares! You scored 99")
  expect tab.is_visible("The cheese was least fair: Bert got 6 more crumbs.")
  expect remarks(tab) == ["Can't say fairer than that.", "Lovely. Bit gritty."]
}

test "a worker complains about their own worst food, even if another was least fair" {
  tab = open_link(pickled_14)
  cut_at(tab, [254])
  expect shown_shares(tab)
    == ["Mo: 553", "Bert: 347", "Mo: 385", "Bert: 215", "Mo: 107", "Bert: 193"]
  expect tab.is_visible("You scored 71, and 92 wins")
  expect tab.is_visible("The pickle was least fair: Bert got 86 more crumbs.")
  expect remarks(tab) == ["I brought that pickle!", "Bit light on cheese here."]
}

test "on an exact tie, bread comes before cheese" {
  tab = open_link("/?lunch=sandwich&seed=16")
  cut_at(tab, [103])
  expect shown_shares(tab) == ["Mo: 534", "Bert: 366", "Mo: 244", "Bert: 356"]
  expect tab.is_visible("You scored 81, and 92 wins")
  expect tab.is_visible("The bread was least fair: Mo got 168 more crumbs.")
  expect remarks(tab) == ["Oi, that's my cheese!", "Call that half the bread?"]
}

test "on an exact tie, cheese comes before pickle" {
  tab = open_link("/?lunch=club&seed=18")
  cut_at(tab, [276])
  expect shown_shares(tab)
    == ["Mo: 401", "Bert: 499", "Mo: 214", "Bert: 386", "Mo: 193", "Bert: 107"]
  expect tab.is_visible("You scored 71, and 92 wins")
  expect tab.is_visible("The cheese was least fair: Bert got 172 more crumbs.")
  expect remarks(tab) == ["Oi, that's my cheese!", "Where's my pickle gone?"]
}

test "92 is shown as a win, in every place that says so" {
  tab = open_link("/?lunch=toast&seed=23")
  cut_at(tab, [35])
  expect shown_shares(tab) == ["Mo: 482", "Bert: 418", "Mo: 282", "Bert: 318"]
  expect tab.is_visible("Fair shares! You scored 92")
  expect tab.count(css(".tick")) == 2 and tries_won(tab) == 1
  expect tab.count(css(".win-sign")) == 1
}

test "91 is shown as a miss, in every place that says so" {
  tab = open_link("/?lunch=toast&seed=23")
  cut_at(tab, [29])
  expect shown_shares(tab) == ["Mo: 411", "Bert: 489", "Mo: 307", "Bert: 293"]
  expect tab.is_visible("You scored 91, and 92 wins")
  expect tab.count(css(".food-bread .tick")) == 0 and tries_won(tab) == 0
  expect tab.count(css(".win-sign")) == 0
}

test "a perfect cut blames no food" {
  tab = open_link("/?lunch=toast&seed=287")
  cut_at(tab, [33])
  expect shown_shares(tab) == ["Mo: 450", "Bert: 450", "Mo: 300", "Bert: 300"]
  expect tab.is_visible("Perfect! You scored 100")
  expect tab.is_visible("Every food is halved to the crumb.")
}

test "an answer that's shown before any cut is explained, with no verdict" {
  tab = open_link(toast_9)
  tab.click("Show answer")
  expect commentary_lines(tab) == [
    "Here's how it's done",
    "The green line always halves the bread. It turns until it halves the cheese too.",
  ]
}
