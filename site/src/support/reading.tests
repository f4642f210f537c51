// Reading back what the page shows.
import test_tabs { BrowserTab, TestColor, css, wait }

pub const canvas = css("canvas")

// The road is 880 mm wide, whatever the size of the canvas.
pub fn pixels_per_millimeter(tab: BrowserTab) -> F64 { tab.bounding_box(canvas).width / 880.0 }

// This waits for a frame to be drawn first.
pub fn color_on_road(tab: BrowserTab, x: F64, y: F64) -> TestColor {
  wait(120ms)
  scale = pixels_per_millimeter(tab)
  tab.color_at(canvas, x * scale, y * scale)
}

// Mo's side is tinted blue, and Bert's is tinted pink.
pub fn is_tinted_for_mo(tab: BrowserTab, x: F64, y: F64) -> Bool {
  color = color_on_road(tab, x, y)
  color.b > color.r
}

pub fn shown_scores(tab: BrowserTab) -> List<Text> { tab.texts(css(".attempts b")) }

// The crumbs of each food that the scales show for Mo and for Bert.
pub fn shown_shares(tab: BrowserTab) -> List<Text> { tab.texts(css(".balances b")) }

pub fn curve(tab: BrowserTab, food: Str) -> List<Text> {
  points = tab.attribute(css(".curve-{food}"), "points") else ""
  points.split(' ').list().map(point => "{point}")
}
