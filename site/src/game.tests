// These test looking back at a try, on the page.
import test_tabs { BrowserTab, css, wait }
import ./support/driving { cut_at, drag_on_road, open_link, point_on_road }
import ./support/reading {
  color_on_road, commentary_lines, old_figures, remarks, scales_caption, shown_scores, shown_shares,
  stars_won,
}
import ./support/served { sandwich_1, toast_9 }

with test_tabs

fn picked_boxes(tab: BrowserTab) -> List<Text> {
  tab.texts(css(`.attempts [aria-current="true"] small`))
}

// Looks along a line through the road's middle, where these tests' sandwich leaves the road bare.
fn has_mark_at(tab: BrowserTab, degrees: F64) -> Bool {
  [-350.0, -354.0, -358.0, -362.0].any(distance => {
    spot = vector.road / 2.0 + Vector.toward(degrees.to_radians()) * distance
    color_on_road(tab, spot.x, spot.y).b > 170
  })
}

test "a used box brings back its verdict, workers, scales and mark, and a new cut picks itself" {
  set_time_limit(120s)
  tab = open_link(sandwich_1)
  cut_at(tab, [38, 60])
  expect tab.count(css(".attempts button")) == 2 and picked_boxes(tab) == ["Cut 2"]
  how = each("click", "enter", "space")
  if how == "click" { tab.click("Cut 1") } else { tab.press_in("Cut 1", how) }
  expect picked_boxes(tab) == ["Cut 1"] and tab.value("Angle") == "38"
  expect commentary_lines(tab)[..2]
    == ["Cut 1 You scored 73, and 92 wins", "The cheese was least fair: Bert got 162 more crumbs."]
  expect scales_caption(tab) == "Looking back at Cut 1"
  expect remarks(tab) == ["Oi, that's my cheese!", "Call that half the bread?"]
  expect shown_shares(tab) == ["Mo: 568", "Bert: 332", "Mo: 219", "Bert: 381"]

  tab.type("Angle", "90")
  expect has_mark_at(tab, 38.0) and not has_mark_at(tab, 60.0)
  expect shown_scores(tab) == ["73", "31", "–"]
  tab.press("c")
  expect picked_boxes(tab) == ["Cut 3"]
}

test "looking back puts the knife exactly on a cut between degrees, and ends a drag" {
  tab = open_link(sandwich_1)
  drag_on_road(tab, (440.0, 530.0), (475.0, 520.0))
  tab.press("c")
  point_on_road(tab, 100.0, 100.0)
  tab.pointer_down()
  point_on_road(tab, 150.0, 100.0)
  expect tab.is_enabled("Cut and weigh")

  tab.press_in("Cut 1", "enter")
  point_on_road(tab, 200.0, 100.0)
  tab.press("c")
  expect tab.is_visible("Already weighed as Cut 1. You have 2 left.")
}

// This sweep ends at 335.5°, so only the last of these tries turns it.
test "during the sweep, looking back changes only the verdict, mark, old figures and way round" {
  set_time_limit(120s)
  tab = open_link(sandwich_1)
  cut_at(tab, [38, 60, 218])
  wait(5s)
  turned = shown_shares(tab)
  tab.click("Cut 1")
  expect shown_shares(tab)[2] == turned[3].replace("Bert", "Mo")

  (shares, said) = (shown_shares(tab), remarks(tab))
  tab.click("Cut 2")
  expect scales_caption(tab) == "Searching for a fair cut…"
  expect shown_shares(tab) == shares and remarks(tab) == said
  expect commentary_lines(tab)[..2]
    == ["Cut 2 You scored 31, and 92 wins", "The cheese was least fair: Bert got 412 more crumbs."]
  expect old_figures(tab) == ["was 537", "was 363", "was 94", "was 506"]

  tab.press("c")
  wait(3s)
  expect tab.is_visible("Watch again") and tab.value("Angle") == "218"
  expect has_mark_at(tab, 60.0) and not has_mark_at(tab, 38.0)
  expect shown_scores(tab) == ["73", "31", "73"]
}

test "a try that's picked while the last is being weighed stays picked, and moves nothing" {
  set_time_limit(120s)
  tab = open_link(sandwich_1)
  cut_at(tab, [38, 60, 218])
  tab.click("Cut 2")
  expect shown_shares(tab) == ["Mo: 537", "Bert: 363", "Mo: 94", "Bert: 506"]
  expect has_mark_at(tab, 60.0) and tab.value("Angle") == "218"
  wait(3s)
  expect tab.is_visible("Skip ahead") and picked_boxes(tab) == ["Cut 2"]
}

test "a miss still reads as a miss once the round has been won" {
  tab = open_link(toast_9)
  cut_at(tab, [90, 33])
  expect tab.count(css(".commentary .won")) == 1
  tab.click("Cut 1")
  expect tab.count(css(".commentary .won")) == 0
  expect stars_won(tab) == "2 stars"
}
