// Picking a try: what the page then shows, and where the tool goes.
import test_tabs { BrowserTab, css, wait }
import ./support/driving {
  cut_and_wait, cut_at, drag_on_road, open_link, open_sample, point_on_road,
}
import ./support/reading {
  color_on_road, commentary_lines, old_figures, remarks, scales_caption, shown_scores, shown_shares,
  stars_won,
}
import ./support/served { pickled_14, sandwich_1, toast_9 }
import ./vector { Vector }

with test_tabs

fn picked_boxes(tab: BrowserTab) -> List<Text> {
  tab.texts(css(`.tries [aria-current="true"] small`))
}

// Looks along a line through the road's middle, where these tests' sandwich leaves the road bare.
fn has_mark_at(tab: BrowserTab, degrees: F64) -> Bool {
  [-350.0, -354.0, -358.0, -362.0].any(distance => {
    spot = vector.road / 2.0 + Vector.toward(degrees.to_radians()) * distance
    color_on_road(tab, spot.x, spot.y).b > 170
  })
}

test "a used box brings back its verdict, workers, scales and mark, and a new cut picks itself" {
  set_time_limit(120s)
  tab = open_link(sandwich_1)
  cut_at(tab, [38, 60])
  expect tab.count(css(".tries button")) == 2 and picked_boxes(tab) == ["Cut 2"]
  how = each("click", "enter", "space")
  if how == "click" { tab.click("Cut 1") } else { tab.press_in("Cut 1", how) }
  expect picked_boxes(tab) == ["Cut 1"] and tab.value("Angle") == "38"
  expect commentary_lines(tab)[..2]
    == ["Cut 1 You scored 73, and 92 wins", "The cheese was least fair: Bert got 162 more crumbs."]
  expect scales_caption(tab) == "Looking back at Cut 1"
  expect remarks(tab) == ["Oi, that's my cheese!", "Call that half the bread?"]
  expect shown_shares(tab) == ["Mo: 568", "Bert: 332", "Mo: 219", "Bert: 381"]

  tab.type("Angle", "90")
  expect has_mark_at(tab, 38.0) and not has_mark_at(tab, 60.0)
  expect shown_scores(tab) == ["73", "31", "–"]
  tab.press("c")
  expect picked_boxes(tab) == ["Cut 3"]
}

test "looking back puts the knife exactly on a cut between degrees, and ends a drag" {
  tab = open_link(sandwich_1)
  drag_on_road(tab, (440.0, 530.0), (475.0, 520.0))
  tab.press("c")
  point_on_road(tab, 100.0, 100.0)
  tab.pointer_down()
  point_on_road(tab, 150.0, 100.0)
  expect tab.is_enabled("Cut and weigh")

  tab.press_in("Cut 1", "enter")
  point_on_road(tab, 200.0, 100.0)
  tab.press("c")
  expect tab.is_visible("Already weighed as Cut 1. You have 2 left.")
}

// This sweep ends at 335.5°, so only the last of these tries turns it.
test "during the sweep, looking back changes only the verdict, mark, old figures and way round" {
  set_time_limit(120s)
  tab = open_link(sandwich_1)
  cut_at(tab, [38, 60, 218])
  wait(5s)
  turned = shown_shares(tab)
  tab.click("Cut 1")
  expect shown_shares(tab)[2] == turned[3].replace("Bert", "Mo")

  (shares, said) = (shown_shares(tab), remarks(tab))
  tab.click("Cut 2")
  expect scales_caption(tab) == "Searching for a fair cut…"
  expect shown_shares(tab) == shares and remarks(tab) == said
  expect commentary_lines(tab)[..2]
    == ["Cut 2 You scored 31, and 92 wins", "The cheese was least fair: Bert got 412 more crumbs."]
  expect old_figures(tab) == ["was 537", "was 363", "was 94", "was 506"]

  tab.press("c")
  wait(3s)
  expect tab.is_visible("Watch again") and tab.value("Angle") == "218"
  expect has_mark_at(tab, 60.0) and not has_mark_at(tab, 38.0)
  expect shown_scores(tab) == ["73", "31", "73"]
}

test "a try that's picked while the last is being weighed stays picked, and moves nothing" {
  set_time_limit(120s)
  tab = open_link(sandwich_1)
  cut_at(tab, [38, 60, 218])
  tab.click("Cut 2")
  expect shown_shares(tab) == ["Mo: 537", "Bert: 363", "Mo: 94", "Bert: 506"]
  expect has_mark_at(tab, 60.0) and tab.value("Angle") == "218"
  wait(3s)
  expect tab.is_visible("Skip ahead") and picked_boxes(tab) == ["Cut 2"]
}

test "a miss still reads as a miss once the round has been won" {
  tab = open_link(toast_9)
  cut_at(tab, [90, 33])
  expect tab.count(css(".commentary .won")) == 1
  tab.click("Cut 1")
  expect tab.count(css(".commentary .won")) == 0
  expect stars_won(tab) == "2 stars"
}

test "the scales, the verdict and the dashed line all follow the latest cut" {
  tab = open_sample(:sandwich)
  for angle in ["0", "90"] {
    tab.type("Angle", angle)
    cut_and_wait(tab)
  }

  tab.type("Angle", "45")
  expect shown_shares(tab) == ["Mo: 493", "Bert: 407", "Mo: 393", "Bert: 207"]
  expect tab.is_visible("You scored 69, and 92 wins")
  expect [604.0, 608.0, 612.0, 616.0].any(y => color_on_road(tab, 440.0, y).b > 180)
}

test "looking back switches the guide off, but doesn't return its star" {
  tab = open_link(pickled_14)
  cut_at(tab, [254, 200])
  tab.click("Bread guide")
  tab.click("Cut 1")
  expect not tab.is_checked("Bread guide") and tab.value("Radius") == "254"
  expect tab.texts(css(".for-mo")) == ["Mo: 553", "Mo: 385", "Mo: 107"]
  tab.press("c")
  expect commentary_lines(tab) == [
    "Cut 1 You scored 71, and 92 wins",
    "The pickle was least fair: Bert got 86 more crumbs.",
    "Already weighed as Cut 1. You have 3 left.",
  ]
  expect shown_scores(tab) == ["71", "22", "–", "–", "–"]

  drag_on_road(tab, (440.0, 330.0), (317.0, 333.0))
  cut_at(tab, [170])
  expect stars_won(tab) == "1 star"
}
