// These test that the controls stay under a finger, on a page that's scrolled down.
import test_tabs { BrowserTab, css, wait }
import ./support/driving { open_phone, scroll_to_foot }
import ./support/reading { main_button, shown_scores, whole_page }
import ./support/served { every_press, guided_win, toast_9 }
import ./vector { Vector }

with test_tabs

// Otherwise `tap` would scroll to the control by itself.
fn scroll_as_far_as_shows(tab: BrowserTab, control: Str) {
  tab.scroll_by(css(".controls"), 0.0, tab.bounding_box(control).y - 1.0)
  wait(500ms)
}

// A button that's held down shrinks a little about its middle, so it's the middles that count.
fn middles_of_controls(tab: BrowserTab) -> List<Vector> {
  tab.bounding_boxes(css(".controls > *"))
    .map(box => Vector { x: box.x + box.width / 2.0, y: box.y + box.height / 2.0 })
}

// On the last screen, the controls only just fit in one row.
test "no press moves any control, at once or in what it sets going" {
  set_time_limit(240s)
  (width, height) = each((412, 915), (340, 740), (768, 1024), (844, 390), (1038, 768))
  tab = open_phone(guided_win, width, height)
  tab.set_frame_rate(4)
  for control in every_press {
    scroll_as_far_as_shows(tab, control)
    places = middles_of_controls(tab)
    tab.tap(control)
    for pause in [0s, 1s, 2s] {
      wait(pause)
      for index, middle in middles_of_controls(tab) {
        expect (middle - places[index]).length() < 0.01
      }
    }
  }
}

test "a tap on a control that's mostly off the screen doesn't scroll the page" {
  control = each(css(".guide"), main_button)
  tab = open_phone(toast_9, 390, 300)
  tab.scroll_by(css("h1"), 0.0, tab.bounding_box(control).y - 290.0)
  wait(500ms)
  (box, corner) = (tab.bounding_box(control), tab.bounding_box(whole_page))
  tab.finger_down(whole_page, box.x + 40.0 - corner.x, box.y + 5.0 - corner.y)
  tab.finger_up()
  wait(500ms)
  expect tab.is_checked("Bread guide") or shown_scores(tab)[0] == "1"
  expect tab.bounding_box(control) == box
}

test "the room that's kept at the page's foot goes once it has been scrolled out of view" {
  tab = open_phone(toast_9, 412, 915)
  scroll_to_foot(tab)
  tab.tap("Cut and weigh")
  kept = tab.bounding_box(whole_page)
  expect kept.y + kept.height < 900.0

  tab.scroll_by(css(".scales"), 0.0, -100.0)
  wait(500ms)
  scroll_to_foot(tab)
  box = tab.bounding_box(whole_page)
  expect (box.y + box.height - 915.0).abs() <= 1.0
}
