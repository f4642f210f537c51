import test_tabs { BrowserTab, TestColor, css, open_tab, wait }
import ./aim
import ./cut { Across, Cut, Line, Point, Radius, Ring }
import ./kitchen
import ./lunch { Lunch }
import ./menu { Dish }
import ./scales { Food, Portion }

pub const canvas = css("canvas")

// Counts Mo's crumbs by angles and distances, without any of the page's own weighing.
pub fn counted_for_mo(portion: Portion, cut: Cut) -> Int {
  portion.crumbs.count(crumb => match cut {
    :line(line) => {
      (x, y) = offset(line.pivot, crumb)
      x.hypot(y) * (y.atan2(x) - F64(line.dy).atan2(F64(line.dx))).sin() > -0.000001
    }
    :ring(ring) => {
      (x, y) = offset(ring.center, crumb)
      x.hypot(y) < F64(ring.radius) + 0.000001
    }
  })
}

fn offset(from: Point, to: Point) -> (F64, F64) { (F64(to.x - from.x), F64(to.y - from.y)) }

// The road is 880 mm wide, whatever the size of the canvas.
fn pixels_per_millimeter(tab: BrowserTab) -> F64 { tab.bounding_box(canvas).width / 880.0 }

pub fn point_on_road(tab: BrowserTab, x: F64, y: F64) {
  scale = pixels_per_millimeter(tab)
  tab.point_at(canvas, x * scale, y * scale)
}

pub fn drag_on_road(tab: BrowserTab, from: (F64, F64), to: (F64, F64)) {
  point_on_road(tab, from.0, from.1)
  tab.pointer_down()
  point_on_road(tab, to.0, to.1)
  tab.pointer_up()
}

// This waits for a frame to be drawn first.
pub fn color_on_road(tab: BrowserTab, x: F64, y: F64) -> TestColor {
  wait(120ms)
  scale = pixels_per_millimeter(tab)
  tab.color_at(canvas, x * scale, y * scale)
}

// Mo's side is tinted blue, and Bert's is tinted pink.
pub fn is_tinted_for_mo(tab: BrowserTab, x: F64, y: F64) -> Bool {
  color = color_on_road(tab, x, y)
  color.b > color.r
}

pub const seed = 7

pub fn lunch_of(dish: Dish) -> Lunch { kitchen.serve(dish, seed).lunch }

pub fn open_lunch(dish: Dish) -> BrowserTab { open_link("/?lunch={dish.name}&seed={seed}") }

// Opens the page at a known lunch, ready for the first cut.
pub fn open_link(link: Str) -> BrowserTab {
  tab = open_tab(link)
  tab.set_frame_rate(10)
  tab.click(canvas)
  tab
}

// Moves a resting tool to the lunch's answer, to the nearest degree or millimeter.
pub fn aim_at_answer(tab: BrowserTab, dish: Dish) {
  answer = lunch_of(dish).answer
  center = answer.center()
  drag_on_road(tab, (440.0, 330.0), (F64(center.x) / 10.0, F64(center.y) / 10.0))
  tab.type(css(".slider input"), "{aim.setting(answer)}")
}

pub fn cut_and_wait(tab: BrowserTab) {
  tab.click("Cut and weigh")
  wait(2900ms)
}

// Leaves the tool's center where it lies, and cuts at each angle or radius.
pub fn cut_at_settings(tab: BrowserTab, settings: [Int]) {
  for setting in settings {
    tab.type(css(".slider input"), "{setting}")
    tab.click("Cut and weigh")
  }
}

// At this lunch, the resting knife loses, and wins once the guide is on.
pub const guided_win = "/?lunch=platter&seed=26"

// Three seconds apart, these give every control each of its jobs at that lunch and the next.
pub const every_press: List<Text> = [
  "Cut and weigh", "Cut 1", "Bread guide", "Cut and weigh", "Skip ahead", "Watch again",
  "Next lunch", "Bread guide", "Bread guide", "Cut and weigh", "Show answer", "Another helping",
]

pub fn shown_scores(tab: BrowserTab) -> List<Text> { tab.texts(css(".attempts b")) }

// The crumbs of each food that the scales show for Mo and for Bert.
pub fn shown_shares(tab: BrowserTab) -> List<Text> { tab.texts(css(".balances b")) }

pub fn curve(tab: BrowserTab, food: Str) -> List<Text> {
  points = tab.attribute(css(".curve-{food}"), "points") else ""
  points.split(' ').list().map(point => "{point}")
}

pub fn counted_shares(dish: Dish, cut: Cut) -> List<Text> {
  lunch_of(dish).portions.flat_map(portion => {
    mo = counted_for_mo(portion, cut)
    shares: List<Text> = ["Mo: {mo}", "Bert: {portion.crumbs.size - mo}"]
    shares
  })
}

// A food in two equal heaps along the top of the road, which is easy to weigh by hand.
pub fn heaped(food: Food, each_heap: Size, left: Across, right: Across) -> Portion {
  crumbs = List.filled(each_heap, Point { x: left, y: 0 })
    + List.filled(each_heap, Point { x: right, y: 0 })
  Portion { food, crumbs }
}

pub const heaped_toast: List<Portion> = [
  heaped(:bread, 450, 1000, 3000), heaped(:cheese, 300, 2000, 4000),
]

pub const heaped_pickled: List<Portion> = heaped_toast + [heaped(:pickle, 150, 2200, 5000)]

pub fn upright(x: Across) -> Cut { :line(Line { pivot: Point { x, y: 0 }, dx: 0, dy: 1 }) }
pub fn corner_ring(radius: Radius) -> Cut { :ring(Ring { center: Point { x: 0, y: 0 }, radius }) }

pub const fair = upright(2500)
pub const fair_to_bread = upright(1500)
pub const fair_to_cheese = upright(3500)
pub const fair_ring = corner_ring(2500)
