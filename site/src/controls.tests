import test_tabs { BrowserTab, css, open_tab, wait }
import ./support/driving { cut_at, drag_on_road, open_link, open_sample, point_on_road, press_each }
import ./support/reading { answer_button, canvas, main_button, scales_caption, slider, tries_used }
import ./support/served { every_press, guided_win, sample_link, toast_9 }

with test_tabs

test "Enter, pressed twice for a new lunch, doesn't cut it" {
  tab = open_sample(:toast)
  tab.set_reduced_motion(true)
  tab.click("Show answer")
  tab.press_in("Another helping", "enter")
  wait(200ms)
  tab.press("enter")
  expect tries_used(tab) == 0

  wait(500ms)
  tab.press("enter")
  expect tries_used(tab) == 1
}

test "holding C down spends only one try" {
  tab = open_sample(:toast)
  tab.key_down("c")
  wait(2s)
  drag_on_road(tab, (100.0, 100.0), (103.0, 100.0))
  tab.key_repeat("c")
  expect tries_used(tab) == 1

  tab.key_up("c")
  tab.press("c")
  expect tries_used(tab) == 2
}

test "a double click for the answer doesn't skip the sweep" {
  tab = open_sample(:toast)
  tab.double_click("Show answer")
  expect scales_caption(tab) == "Searching for a fair cut…"
}

type Press = click | tap | enter | space

fn press_once(tab: BrowserTab, control: Str, how: Press) {
  match how {
    :click => tab.click(control)
    :tap => tab.tap(control)
    :enter | :space => tab.press_in(control, how.name)
  }
}

fn press_twice(tab: BrowserTab, button: Str, how: Press) {
  if how == :click { return tab.double_click(button) }
  for _ in 0..2 {
    press_once(tab, button, how)
    wait(200ms)
  }
}

test "a double press does what the button said, and no more, however it's made" {
  set_time_limit(120s)
  how = each(Press.all)
  tab = open_sample(:toast)
  tab.set_reduced_motion(true)
  for (button, label, outcome) in [
    (answer_button, "Show answer", "Searching for a fair cut…"),
    (answer_button, "Skip ahead", "The green cut scores 99"),
    (answer_button, "Watch again", "Searching for a fair cut…"),
    (main_button, "Another helping", "Nothing weighed yet"),
    (main_button, "Cut and weigh", "Your last cut"),
  ] {
    expect tab.texts(button) == [label]
    press_twice(tab, button, how)
    expect scales_caption(tab) == outcome
    wait(600ms)
  }
}

test "a double tap switches the guide once" {
  tab = open_link(toast_9)
  for _ in 0..2 {
    tab.tap("Bread guide")
    wait(150ms)
  }

  expect tab.is_checked("Bread guide") and tab.is_visible("Paid for")
  wait(2s)
  tab.tap("Bread guide")
  expect not tab.is_checked("Bread guide")
}

// The first half of a double press may change a button's name.
fn place_of(control: Str) -> Text {
  match control {
    "Bread guide" | "Cut 1" => control
    "Show answer" | "Skip ahead" | "Watch again" => answer_button
    else => main_button
  }
}

// This leaves out the scores and the slider, since each tab's next lunch is its own.
fn state_of(tab: BrowserTab) -> (List<Text>, Bool) {
  words = tab.texts(css("h2, .made small, .guide, .controls > button, .hint, .refusal"))
  (words, tab.is_checked("Bread guide"))
}

test "every double tap or key press does just what one does" {
  set_time_limit(300s)
  (how, gap) = each((Press.tap, 200ms), (Press.tap, 550ms), (Press.space, 400ms))
  (single, double) = (open_tab(guided_win), open_tab(guided_win, browser: "other"))
  for tab in [single, double] { tab.set_frame_rate(4) }

  for control in every_press {
    wait(3s)
    for tab in [single, double] { press_once(tab, control, how) }

    wait(gap)
    press_once(double, place_of(control), how)
    expect state_of(double) == state_of(single)
  }
}

test "a double press that starts too soon to count doesn't end by spending a try" {
  tab = open_tab(toast_9)
  tab.set_frame_rate(10)
  wait(2200ms)
  expect tab.is_disabled("Cut and weigh")
  tab.press_in("Cut and weigh", "enter")
  wait(450ms)
  tab.press("enter")
  expect tab.is_enabled("Cut and weigh") and tries_used(tab) == 0
}

test "two separate clicks, or two presses of G, switch the guide twice however quick they are" {
  tab = open_sample(:toast)
  is_by_key = each(false, true)
  for is_on in [true, false] {
    if is_by_key { tab.press("g") } else { tab.click("Bread guide") }
    expect tab.is_checked("Bread guide") == is_on
    wait(300ms)
  }
}

test "a drag that starts as soon as the page asks for a move isn't lost" {
  tab = open_sample(:toast)
  tab.press("c")
  expect tab.is_visible("Move the cut and try again. You have 2 left.")
  point_on_road(tab, 100.0, 100.0)
  tab.pointer_down()
  wait(2s)
  point_on_road(tab, 200.0, 100.0)
  tab.pointer_up()
  expect tab.is_enabled("Cut and weigh")
}

test "an arrow that's pressed just after a miss doesn't scroll the road away" {
  tab = open_sample(:toast)
  tab.resize(700, 600)
  top = tab.bounding_box(canvas).y
  press_each(tab, ["c", "down"])
  wait(500ms)
  expect tab.bounding_box(canvas).y == top
}

test "the slider keeps the focus from one try to the next" {
  tab = open_sample(:toast)
  tab.press_in("Angle", "c")
  wait(2s)
  tab.press("right")
  expect tab.value("Angle") == "91"
}

type Mover = handle | keys | slider

fn turn_from_90_to_91(tab: BrowserTab, mover: Mover) {
  match mover {
    :handle => drag_on_road(tab, (440.0, 530.0), (436.5, 530.0))
    :keys => tab.press("e")
    :slider => if tab.is_enabled("Angle") { tab.type("Angle", "91") }
  }
}

table Occasion     | has_try_left: Bool {
  roller_passing   | true
  just_missed      | true
  just_ran_out     | false
  asked_for_answer | false
}

// The knife is left where it rests, and no animation has had time to end.
fn open_at(occasion: Occasion) -> BrowserTab {
  tab = open_tab(sample_link(:toast))
  tab.set_frame_rate(10)
  match occasion {
    :roller_passing => {}
    :just_missed => cut_at(tab, [90])
    :just_ran_out => cut_at(tab, [80, 85, 90])
    :asked_for_answer => tab.click("Show answer")
  }

  tab
}

test "every control moves the cut at once if there's a try left, and none does otherwise" {
  set_time_limit(120s)
  (occasion, mover) = (each(Occasion.all), each(Mover.all))
  tab = open_at(occasion)
  turn_from_90_to_91(tab, mover)
  expect tab.value("Angle") == (if occasion.has_try_left { "91" } else { "90" })

  made = tries_used(tab)
  tab.press("c")
  expect tries_used(tab) == made + (if occasion.has_try_left { 1 } else { 0 })
}
