// These test that the controls stay under a finger, on a page that's scrolled down.
import test_tabs { BrowserTab, css, open_blank_tab, wait }
import ./support/driving { cut_and_wait }
import ./support/reading { main_button, shown_scores }
import ./support/served { every_press, guided_win, pickled_14, toast_9 }
import ./vector { Vector }

with test_tabs

const page = css(".page")

fn open_phone(link: Str, width: Int, height: Int) -> BrowserTab {
  tab = open_blank_tab()
  tab.add_touch_screen()
  tab.resize(width, height)
  tab.visit(link)
  tab.set_frame_rate(10)
  wait(3s)
  tab
}

fn scroll_to_foot(tab: BrowserTab) {
  tab.scroll_by(css(".scales"), 0.0, 5000.0)
  wait(500ms)
}

// Both taps land on one spot of the screen, which starts `x` and `y` from the button's corner.
fn double_tap(tab: BrowserTab, button: Str, x: F64, y: F64, gap: Duration) {
  expect tab.bounding_box(page).y < 0.0
  box = tab.bounding_box(button)
  for _ in 0..2 {
    corner = tab.bounding_box(page)
    tab.finger_down(page, box.x + x - corner.x, box.y + y - corner.y)
    tab.finger_up()
    wait(gap)
  }
}

test "a double tap on Cut and weigh neither moves the knife nor switches the guide" {
  set_time_limit(120s)
  tab = open_phone(toast_9, 412, 915)
  scroll_to_foot(tab)
  (x, gap) = each((50.0, 200ms), (tab.bounding_box("Cut and weigh").width - 55.0, 550ms))
  double_tap(tab, "Cut and weigh", x, 12.0, gap)
  expect shown_scores(tab) == ["1", "–", "–"] and tab.value("Angle") == "90"
  expect not tab.is_checked("Bread guide") and tab.is_visible("Costs a star")
}

test "a double tap on Cut and weigh doesn't resize the ring" {
  set_time_limit(120s)
  tab = open_phone(pickled_14, 412, 915)
  scroll_to_foot(tab)
  double_tap(tab, "Cut and weigh", 50.0, 12.0, 200ms)
  expect shown_scores(tab) == ["2", "–", "–", "–", "–"] and tab.value("Radius") == "150"
}

test "a double tap on Another helping leaves the new lunch untouched" {
  set_time_limit(120s)
  tab = open_phone(toast_9, 390, 800)
  cut_and_wait(tab)
  tab.click("Show answer")
  wait(6s)
  scroll_to_foot(tab)
  double_tap(tab, "Another helping", 40.0, 2.0, 200ms)
  expect shown_scores(tab) == ["–", "–", "–"] and tab.value("Angle") == "90"
  expect not tab.is_checked("Bread guide") and tab.is_visible("Costs a star")
}

// Otherwise `tap` would scroll to the control by itself.
fn scroll_as_far_as_shows(tab: BrowserTab, control: Str) {
  tab.scroll_by(css(".controls"), 0.0, tab.bounding_box(control).y - 1.0)
  wait(500ms)
}

// A button that's held down shrinks a little about its middle, so it's the middles that count.
fn middles_of_controls(tab: BrowserTab) -> List<Vector> {
  tab.bounding_boxes(css(".controls > *"))
    .map(box => Vector { x: box.x + box.width / 2.0, y: box.y + box.height / 2.0 })
}

// On the last screen, the controls only just fit in one row.
test "no press moves any control, at once or in what it sets going" {
  set_time_limit(240s)
  (width, height) = each((412, 915), (340, 740), (768, 1024), (844, 390), (1038, 768))
  tab = open_phone(guided_win, width, height)
  tab.set_frame_rate(4)
  for control in every_press {
    scroll_as_far_as_shows(tab, control)
    places = middles_of_controls(tab)
    tab.tap(control)
    for pause in [0s, 1s, 2s] {
      wait(pause)
      for index, middle in middles_of_controls(tab) {
        expect (middle - places[index]).length() < 0.01
      }
    }
  }
}

test "a tap on a control that's mostly off the screen doesn't scroll the page" {
  control = each(css(".guide"), main_button)
  tab = open_phone(toast_9, 390, 300)
  tab.scroll_by(css("h1"), 0.0, tab.bounding_box(control).y - 290.0)
  wait(500ms)
  (box, corner) = (tab.bounding_box(control), tab.bounding_box(page))
  tab.finger_down(page, box.x + 40.0 - corner.x, box.y + 5.0 - corner.y)
  tab.finger_up()
  wait(500ms)
  expect tab.is_checked("Bread guide") or shown_scores(tab)[0] == "1"
  expect tab.bounding_box(control) == box
}

test "the room that's kept at the page's foot goes once it has been scrolled out of view" {
  tab = open_phone(toast_9, 412, 915)
  scroll_to_foot(tab)
  tab.tap("Cut and weigh")
  kept = tab.bounding_box(page)
  expect kept.y + kept.height < 900.0

  tab.scroll_by(css(".scales"), 0.0, -100.0)
  wait(500ms)
  scroll_to_foot(tab)
  box = tab.bounding_box(page)
  expect (box.y + box.height - 915.0).abs() <= 1.0
}
