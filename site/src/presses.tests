// A double press, or a key that's held, counts as one press. test/double_clicks.py has the slow
// double clicks.
import test_tabs { BrowserTab, css, open_tab, wait }
import ./support/driving {
  cut_and_wait, drag_on_road, open_link, open_phone, open_sample, scroll_to_foot,
}
import ./support/reading {
  answer_button, main_button, scales_caption, shown_scores, tries_used, whole_page,
}
import ./support/served { every_press, guided_win, pickled_14, toast_9 }

with test_tabs

type Press = click | tap | enter | space

fn press_once(tab: BrowserTab, control: Str, how: Press) {
  match how {
    :click => tab.click(control)
    :tap => tab.tap(control)
    :enter | :space => tab.press_in(control, how.name)
  }
}

fn press_twice(tab: BrowserTab, button: Str, how: Press) {
  if how == :click { return tab.double_click(button) }
  for _ in 0..2 {
    press_once(tab, button, how)
    wait(200ms)
  }
}

test "a double press does what the button said, and no more, however it's made" {
  set_time_limit(120s)
  how = each(Press.all)
  tab = open_sample(:toast)
  tab.set_reduced_motion(true)
  for (button, label, outcome) in [
    (answer_button, "Show answer", "Searching for a fair cut…"),
    (answer_button, "Skip ahead", "The green cut scores 99"),
    (answer_button, "Watch again", "Searching for a fair cut…"),
    (main_button, "Another helping", "Nothing weighed yet"),
    (main_button, "Cut and weigh", "Your last cut"),
  ] {
    expect tab.texts(button) == [label]
    press_twice(tab, button, how)
    expect scales_caption(tab) == outcome
    wait(600ms)
  }
}

// The first half of a double press may change a button's name.
fn place_of(control: Str) -> Text {
  match control {
    "Bread guide" | "Cut 1" => control
    "Show answer" | "Skip ahead" | "Watch again" => answer_button
    else => main_button
  }
}

// This leaves out the scores and the slider, since each tab's next lunch is its own.
fn state_of(tab: BrowserTab) -> (List<Text>, Bool) {
  words = tab.texts(css("h2, .made small, .guide, .controls > button, .hint, .refusal"))
  (words, tab.is_checked("Bread guide"))
}

test "every double tap or key press does just what one does" {
  set_time_limit(300s)
  (how, gap) = each((Press.tap, 200ms), (Press.tap, 550ms), (Press.space, 400ms))
  (single, double) = (open_tab(guided_win), open_tab(guided_win, browser: "other"))
  for tab in [single, double] { tab.set_frame_rate(4) }

  for control in every_press {
    wait(3s)
    for tab in [single, double] { press_once(tab, control, how) }

    wait(gap)
    press_once(double, place_of(control), how)
    expect state_of(double) == state_of(single)
  }
}

test "a double click for a new lunch doesn't cut it, even with no roller in the way" {
  tab = open_sample(:toast)
  tab.set_reduced_motion(true)
  tab.click("Show answer")
  tab.double_click("Another helping")
  expect shown_scores(tab) == ["–", "–", "–"] and tab.is_enabled("Cut and weigh")
}

test "Enter, pressed twice for a new lunch, doesn't cut it" {
  tab = open_sample(:toast)
  tab.set_reduced_motion(true)
  tab.click("Show answer")
  tab.press_in("Another helping", "enter")
  wait(200ms)
  tab.press("enter")
  expect tries_used(tab) == 0

  wait(500ms)
  tab.press("enter")
  expect tries_used(tab) == 1
}

test "a double press that starts too soon to count doesn't end by spending a try" {
  tab = open_tab(toast_9)
  tab.set_frame_rate(10)
  wait(2200ms)
  expect tab.is_disabled("Cut and weigh")
  tab.press_in("Cut and weigh", "enter")
  wait(450ms)
  tab.press("enter")
  expect tab.is_enabled("Cut and weigh") and tries_used(tab) == 0
}

test "a double tap switches the guide once" {
  tab = open_link(toast_9)
  for _ in 0..2 {
    tab.tap("Bread guide")
    wait(150ms)
  }

  expect tab.is_checked("Bread guide") and tab.is_visible("Paid for")
  wait(2s)
  tab.tap("Bread guide")
  expect not tab.is_checked("Bread guide")
}

test "two separate clicks, or two presses of G, switch the guide twice however quick they are" {
  tab = open_sample(:toast)
  is_by_key = each(false, true)
  for is_on in [true, false] {
    if is_by_key { tab.press("g") } else { tab.click("Bread guide") }
    expect tab.is_checked("Bread guide") == is_on
    wait(300ms)
  }
}

test "a quick second press of Cut and weigh counts if the tool has moved" {
  tab = open_link(toast_9)
  tab.focus("Cut and weigh")
  for key in ["enter", "e", "enter"] {
    tab.press(key)
    wait(150ms)
  }

  expect shown_scores(tab) == ["1", "0", "–"]
}

test "a quick second tap on the guide's switch counts if the tool has moved" {
  tab = open_phone(toast_9, 390, 800)
  tab.tap("Bread guide")
  wait(250ms)
  tab.type("Angle", "33")
  wait(250ms)
  tab.tap("Bread guide")
  expect not tab.is_checked("Bread guide") and tab.is_visible("Paid for")
  expect tab.value("Angle") == "33"
}

test "holding C down spends only one try" {
  tab = open_sample(:toast)
  tab.key_down("c")
  wait(2s)
  drag_on_road(tab, (100.0, 100.0), (103.0, 100.0))
  tab.key_repeat("c")
  expect tries_used(tab) == 1

  tab.key_up("c")
  tab.press("c")
  expect tries_used(tab) == 2
}

test "a held G switches once, and the next lunch starts with the guide unused" {
  tab = open_link(toast_9)
  tab.key_down("g")
  tab.key_repeat("g")
  tab.key_up("g")
  expect tab.is_checked("Bread guide") and tab.has_text(css(".tips"), "turn the knife")
  tab.click("Lunch 2: Cheese sandwich")
  expect not tab.is_checked("Bread guide") and tab.is_visible("Costs a star")
  expect tab.has_text(css(".tips"), "halves the bread, for a star")
}

// Both taps land on one spot of the screen, which starts `x` and `y` from the button's corner.
fn double_tap(tab: BrowserTab, button: Str, x: F64, y: F64, gap: Duration) {
  expect tab.bounding_box(whole_page).y < 0.0
  box = tab.bounding_box(button)
  for _ in 0..2 {
    corner = tab.bounding_box(whole_page)
    tab.finger_down(whole_page, box.x + x - corner.x, box.y + y - corner.y)
    tab.finger_up()
    wait(gap)
  }
}

test "a double tap on Cut and weigh neither moves the knife nor switches the guide" {
  set_time_limit(120s)
  tab = open_phone(toast_9, 412, 915)
  scroll_to_foot(tab)
  (x, gap) = each((50.0, 200ms), (tab.bounding_box("Cut and weigh").width - 55.0, 550ms))
  double_tap(tab, "Cut and weigh", x, 12.0, gap)
  expect shown_scores(tab) == ["1", "–", "–"] and tab.value("Angle") == "90"
  expect not tab.is_checked("Bread guide") and tab.is_visible("Costs a star")
}

test "a double tap on Cut and weigh doesn't resize the ring" {
  set_time_limit(120s)
  tab = open_phone(pickled_14, 412, 915)
  scroll_to_foot(tab)
  double_tap(tab, "Cut and weigh", 50.0, 12.0, 200ms)
  expect shown_scores(tab) == ["2", "–", "–", "–", "–"] and tab.value("Radius") == "150"
}

test "a double tap on Another helping leaves the new lunch untouched" {
  set_time_limit(120s)
  tab = open_phone(toast_9, 390, 800)
  cut_and_wait(tab)
  tab.click("Show answer")
  wait(6s)
  scroll_to_foot(tab)
  double_tap(tab, "Another helping", 40.0, 2.0, 200ms)
  expect shown_scores(tab) == ["–", "–", "–"] and tab.value("Angle") == "90"
  expect not tab.is_checked("Bread guide") and tab.is_visible("Costs a star")
}
