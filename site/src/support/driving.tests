// Playing the page, as a person would.
import test_tabs { BrowserTab, css, open_blank_tab, open_tab, wait }
import ../aim
import ../menu { Dish }
import ./reading { canvas, pixels_per_millimeter, slider }
import ./served { sample_link, sample_lunch }

// Opens the page at a known lunch, ready for the first cut.
pub fn open_link(link: Str) -> BrowserTab {
  tab = open_tab(link)
  tab.set_frame_rate(10)
  tab.click(canvas)
  tab
}

pub fn open_sample(dish: Dish) -> BrowserTab { open_link(sample_link(dish)) }

// Opens the page on a touch screen, and lets the roller pass.
pub fn open_phone(link: Str, width: Int, height: Int) -> BrowserTab {
  tab = open_blank_tab()
  tab.add_touch_screen()
  tab.resize(width, height)
  tab.visit(link)
  tab.set_frame_rate(10)
  wait(3s)
  tab
}

pub fn scroll_to_foot(tab: BrowserTab) {
  tab.scroll_by(css(".scales"), 0.0, 5000.0)
  wait(500ms)
}

pub fn point_on_road(tab: BrowserTab, x: F64, y: F64) {
  scale = pixels_per_millimeter(tab)
  tab.point_at(canvas, x * scale, y * scale)
}

pub fn drag_on_road(tab: BrowserTab, from: (F64, F64), to: (F64, F64)) {
  point_on_road(tab, from.0, from.1)
  tab.pointer_down()
  point_on_road(tab, to.0, to.1)
  tab.pointer_up()
}

// Moves a resting tool to the lunch's answer, to the nearest degree or millimeter.
pub fn aim_at_answer(tab: BrowserTab, dish: Dish) {
  answer = sample_lunch(dish).answer
  center = answer.center()
  drag_on_road(tab, (440.0, 330.0), (F64(center.x) / 10.0, F64(center.y) / 10.0))
  tab.type(slider, "{aim.setting(answer)}")
}

pub fn cut_and_wait(tab: BrowserTab) {
  tab.click("Cut and weigh")
  wait(2900ms)
}

// Leaves the tool's center where it lies, and cuts at each angle or radius.
pub fn cut_at(tab: BrowserTab, settings: [Int]) {
  for setting in settings {
    tab.type(slider, "{setting}")
    tab.click("Cut and weigh")
  }
}

pub fn press_each(tab: BrowserTab, keys: [Str]) {
  for key in keys { tab.press(key) }
}
