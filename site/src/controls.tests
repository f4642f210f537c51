import test_tabs { BrowserTab, becomes_true, css, open_tab, wait }
import ./helpers { canvas, drag_on_road, open_lunch, point_on_road }

with test_tabs

test "Enter, pressed twice for a new lunch, doesn't cut it" {
  tab = open_lunch(:toast)
  tab.set_reduced_motion(true)
  tab.click("Show answer")
  tab.press_in("Another helping", "enter")
  wait(200ms)
  tab.press("enter")
  expect tab.count(css(".attempts .made")) == 0

  wait(500ms)
  tab.press("enter")
  expect tab.count(css(".attempts .made")) == 1
}

test "holding C down spends only one try" {
  tab = open_lunch(:toast)
  tab.key_down("c")
  wait(2s)
  drag_on_road(tab, (100.0, 100.0), (103.0, 100.0))
  tab.key_repeat("c")
  expect tab.count(css(".attempts .made")) == 1

  tab.key_up("c")
  tab.press("c")
  expect tab.count(css(".attempts .made")) == 2
}

test "a double click for the answer doesn't skip the sweep" {
  tab = open_lunch(:toast)
  tab.double_click("Show answer")
  expect tab.texts(css("h4")) == ["Searching for a fair cut…"]
}

type Press = click | tap | enter | space

fn press_twice(tab: BrowserTab, button: Str, how: Press) {
  if how == :click { return tab.double_click(button) }
  for _ in 0..2 {
    if how == :tap { tab.tap(button) } else { tab.press_in(button, how.name) }
    wait(200ms)
  }
}

test "a double press does what the button said, and no more, however it's made" {
  set_time_limit(120s)
  how = each(Press.all)
  tab = open_lunch(:toast)
  tab.set_reduced_motion(true)
  (main, answer) = (css(".controls .primary"), css(".controls button:not(.primary)"))
  for (button, label, caption) in [
    (answer, "Show answer", "Searching for a fair cut…"),
    (answer, "Skip ahead", "The green cut scores 99"),
    (answer, "Watch again", "Searching for a fair cut…"),
    (main, "Another helping", "Nothing weighed yet"),
    (main, "Cut and weigh", "Your last cut"),
  ] {
    expect tab.texts(button) == [label]
    press_twice(tab, button, how)
    expect tab.texts(css("h4")) == [caption]
    wait(600ms)
  }
}

test "a double tap switches the guide once" {
  tab = helpers.open_link("/?lunch=toast&seed=9")
  for _ in 0..2 {
    tab.tap("Bread guide")
    wait(150ms)
  }

  expect tab.is_checked("Bread guide") and tab.is_visible("Paid for")
  wait(2s)
  tab.tap("Bread guide")
  expect not tab.is_checked("Bread guide")
}

test "a drag that starts as soon as the page asks for a move isn't lost" {
  tab = open_lunch(:toast)
  tab.press("c")
  expect tab.is_visible("Move the cut and try again. You have 2 left.")
  point_on_road(tab, 100.0, 100.0)
  tab.pointer_down()
  wait(2s)
  point_on_road(tab, 200.0, 100.0)
  tab.pointer_up()
  expect tab.is_enabled("Cut and weigh")
}

test "an arrow that's pressed just after a miss doesn't scroll the road away" {
  tab = open_lunch(:toast)
  tab.resize(700, 600)
  top = tab.bounding_box(canvas).y
  for key in ["c", "down"] { tab.press(key) }

  wait(500ms)
  expect tab.bounding_box(canvas).y == top
}

test "the slider keeps the focus from one try to the next" {
  tab = open_lunch(:toast)
  tab.press_in("Angle", "c")
  wait(2s)
  tab.press("right")
  expect tab.value("Angle") == "91"
}

type Control = handle | keys | slider

fn turn_from_90_to_91(tab: BrowserTab, control: Control) {
  match control {
    :handle => drag_on_road(tab, (440.0, 530.0), (436.5, 530.0))
    :keys => tab.press("e")
    :slider => if tab.is_enabled("Angle") { tab.type("Angle", "91") }
  }
}

table Occasion     | has_try_left: Bool {
  roller_passing   | true
  just_missed      | true
  just_ran_out     | false
  asked_for_answer | false
}

// The knife is left where it rests, and no animation has had time to end.
fn open_at(occasion: Occasion) -> BrowserTab {
  tab = open_tab("/?lunch=toast&seed=7")
  tab.set_frame_rate(10)
  match occasion {
    :roller_passing => {}
    :just_missed => cut_at_each(tab, [90])
    :just_ran_out => cut_at_each(tab, [80, 85, 90])
    :asked_for_answer => tab.click("Show answer")
  }

  tab
}

fn cut_at_each(tab: BrowserTab, angles: [Int]) {
  for angle in angles {
    expect becomes_true(3s, () => tab.is_enabled("Angle"))
    tab.type("Angle", "{angle}")
    tab.click("Cut and weigh")
  }
}

test "every control moves the cut at once if there's a try left, and none does otherwise" {
  set_time_limit(120s)
  (occasion, control) = (each(Occasion.all), each(Control.all))
  tab = open_at(occasion)
  turn_from_90_to_91(tab, control)
  expect tab.value("Angle") == (if occasion.has_try_left { "91" } else { "90" })

  made = tab.count(css(".attempts .made"))
  tab.press("c")
  expect tab.count(css(".attempts .made")) == made + (if occasion.has_try_left { 1 } else { 0 })
}
