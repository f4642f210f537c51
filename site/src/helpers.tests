import test_tabs { BrowserTab, TestColor, css, wait }
import ./cut { Cut, Point }
import ./scales { Portion }

pub const canvas = css("canvas")

// Counts Mo's crumbs by angles and distances, without any of the page's own weighing.
pub fn counted_for_mo(portion: Portion, cut: Cut) -> Int {
  portion.crumbs.count(crumb => match cut {
    :line(line) => {
      (x, y) = offset(line.pivot, crumb)
      x.hypot(y) * (y.atan2(x) - F64(line.dy).atan2(F64(line.dx))).sin() > -0.000001
    }
    :ring(ring) => {
      (x, y) = offset(ring.center, crumb)
      x.hypot(y) < F64(ring.radius) + 0.000001
    }
  })
}

fn offset(from: Point, to: Point) -> (F64, F64) { (F64(to.x - from.x), F64(to.y - from.y)) }

// The road is 880 mm wide, whatever the size of the canvas.
fn pixels_per_millimeter(tab: BrowserTab) -> F64 { tab.bounding_box(canvas).width / 880.0 }

pub fn point_on_road(tab: BrowserTab, x: F64, y: F64) {
  scale = pixels_per_millimeter(tab)
  tab.point_at(canvas, x * scale, y * scale)
}

pub fn drag_on_road(tab: BrowserTab, from: (F64, F64), to: (F64, F64)) {
  point_on_road(tab, from.0, from.1)
  tab.pointer_down()
  point_on_road(tab, to.0, to.1)
  tab.pointer_up()
}

// This waits for a frame to be drawn first.
pub fn color_on_road(tab: BrowserTab, x: F64, y: F64) -> TestColor {
  wait(120ms)
  scale = pixels_per_millimeter(tab)
  tab.color_at(canvas, x * scale, y * scale)
}
