// Reading back what the page shows.
import test_tabs { BrowserTab, TestColor, css, wait }
import ../menu { Dish }

pub const whole_page = css(".page")
pub const canvas = css("canvas")
pub const slider = css(".slider input")

// A button's name changes with its job, so these find it by its place.
pub const main_button = css(".controls .primary")
pub const answer_button = css(".controls > button:not(.primary)")

fn only_text(tab: BrowserTab, selector: Str) -> Text {
  texts = tab.texts(css(selector))
  expect texts.size == 1
  texts[0]
}

// The road is 880 mm wide, whatever the size of the canvas.
pub fn pixels_per_millimeter(tab: BrowserTab) -> F64 { tab.bounding_box(canvas).width / 880.0 }

// This waits for a frame to be drawn first.
pub fn color_on_road(tab: BrowserTab, x: F64, y: F64) -> TestColor {
  wait(120ms)
  scale = pixels_per_millimeter(tab)
  tab.color_at(canvas, x * scale, y * scale)
}

pub fn is_blade(tab: BrowserTab, x: F64, y: F64) -> Bool { color_on_road(tab, x, y).b > 245 }

// Mo's side is tinted blue, and Bert's is tinted pink.
pub fn is_tinted_for_mo(tab: BrowserTab, x: F64, y: F64) -> Bool {
  color = color_on_road(tab, x, y)
  color.b > color.r
}

pub fn dish_title(tab: BrowserTab) -> Text { only_text(tab, "h2") }
pub fn commentary_lines(tab: BrowserTab) -> List<Text> { tab.texts(css(".commentary > *")) }
pub fn scales_caption(tab: BrowserTab) -> Text { only_text(tab, "h4") }

// What Mo says, and then Bert.
pub fn remarks(tab: BrowserTab) -> List<Text> { tab.texts(css("q")) }

pub fn shown_scores(tab: BrowserTab) -> List<Text> { tab.texts(css(".tries b")) }
pub fn tries_used(tab: BrowserTab) -> Int { tab.count(css(".tries .made")) }
pub fn tries_won(tab: BrowserTab) -> Int { tab.count(css(".tries .won")) }

// The stars on the sign that goes up after a win.
pub fn stars_won(tab: BrowserTab) -> Text { tab.name_of(css(".win-sign .stars")) }

// The stars under a dish in the menu.
pub fn stars_kept(tab: BrowserTab, dish: Dish) -> Text {
  tab.name_of(css("#stars-{dish.name} .stars"))
}

// The crumbs of each food that the scales show for Mo and for Bert.
pub fn shown_shares(tab: BrowserTab) -> List<Text> { tab.texts(css(".balances b")) }

// The picked try's shares, which stay beside the sweep's.
pub fn old_figures(tab: BrowserTab) -> List<Text> { tab.texts(css(".earlier")) }

pub fn curve(tab: BrowserTab, food: Str) -> List<Text> {
  points = tab.attribute(css(".curve-{food}"), "points") else ""
  points.split(' ').list().map(point => "{point}")
}
