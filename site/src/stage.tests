// What's drawn on the road.
import test_tabs { BrowserTab, css, open_tab }
import ./support/driving { drag_on_road, open_sample }
import ./support/reading { canvas, color_on_road, is_blade, is_tinted_for_mo }
import ./support/served { sample_lunch }

with test_tabs

test "the knife is drawn where it's dragged and turned, between the workers' colors" {
  tab = open_tab("/")
  drag_on_road(tab, (100.0, 100.0), (60.0, 100.0))
  expect is_blade(tab, 400.0, 8.0) and not is_blade(tab, 440.0, 8.0)
  expect is_tinted_for_mo(tab, 390.0, 8.0) and not is_tinted_for_mo(tab, 410.0, 8.0)

  drag_on_road(tab, (400.0, 530.0), (800.0, 330.0))
  expect tab.texts(css(".slider span")) == ["0°"]
  expect is_blade(tab, 870.0, 330.0)
  expect is_tinted_for_mo(tab, 600.0, 652.0) and not is_tinted_for_mo(tab, 390.0, 8.0)
}

test "the cutter is drawn at the size that its rim or its slider gives it" {
  tab = open_tab("/")
  tab.click("Lunch 5: Cheese and pickle")
  drag_on_road(tab, (590.0, 330.0), (640.0, 330.0))
  expect tab.texts(css(".slider span")) == ["200 mm"]
  expect is_blade(tab, 240.0, 330.0)

  tab.type("Radius", "340")
  expect is_blade(tab, 100.0, 330.0) and not is_blade(tab, 240.0, 330.0)
  expect is_tinted_for_mo(tab, 420.0, 652.0) and not is_tinted_for_mo(tab, 200.0, 652.0)
}

fn food_painted_at(tab: BrowserTab, x: F64, y: F64) -> Str {
  color = color_on_road(tab, x, y)
  if color.g < 120 { return "road" }
  if color.b > 150 { "bread" } else if color.r > color.g { "cheese" } else { "pickle" }
}

test "each food is painted in its own color, just where its crumbs are weighed" {
  (tab, portions) = (open_sample(:club), sample_lunch(:club).portions)
  for portion in portions {
    others = portions.filter(other => other.food != portion.food).flat_map(other => other.crumbs)
    alone =
      portion.crumbs.filter(crumb => others.all(other => other.squared_distance(crumb) > 2500))

    // The last crumbs are the outermost, so a picture that had slipped would miss them.
    for crumb in alone[alone.size - 4..] {
      expect food_painted_at(tab, F64(crumb.x) / 10.0, F64(crumb.y) / 10.0) == portion.food.name
    }
  }
}

fn crosses_crust(tab: BrowserTab, from: Int, to: Int) -> Bool {
  for x in from..to {
    if color_on_road(tab, F64(x), 465.0).r < 130 { return true }
  }

  false
}

// Along this row, the cheese starts at about 380 mm, and the bread beneath it at about 460.
test "a dark crust shows where the bread ends under the cheese" {
  set_time_limit(120s)
  tab = open_sample(:toast)
  tab.type("Angle", "0")
  expect crosses_crust(tab, 450, 465)
  expect not crosses_crust(tab, 410, 425) and not crosses_crust(tab, 500, 515)
}

test "a new lunch replaces the old one's picture" {
  tab = open_sample(:club)
  crumb = sample_lunch(:club).portions[2].crumbs[0]
  (x, y) = (F64(crumb.x) / 10.0, F64(crumb.y) / 10.0)
  expect food_painted_at(tab, x, y) == "pickle"
  tab.click("Lunch 1: Cheese on toast")
  tab.click(canvas)
  expect food_painted_at(tab, x, y) != "pickle"
}

test "each name tag is on its own worker's side" {
  tab = open_sample(:toast)
  expect color_on_road(tab, 407.0, 32.0).b == 255 and color_on_road(tab, 473.0, 32.0).r == 255
}
