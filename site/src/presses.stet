// A control under the road takes a double press as one press.
import ./cut { Cut }
import ./game

pub type Control = guide_switch | answer_button | main_button
type Pointer = mouse | finger | keyboard

// For this long, another press is the second half of a double one, whatever the browser counts. Two
// separate clicks have to switch the guide twice, so there a mouse is judged by its count alone.
table pause_after(control: Control, pointer: Pointer) -> Duration {
  _             | :finger => 700ms
  :guide_switch | :mouse  => 0ms
  _             | _       => 500ms
}

fn pointer_of(event: PointerEvent) -> Pointer {
  if event.touch or event.pen {
    :finger
  } else if event.click_count == 0 {
    :keyboard
  } else {
    :mouse
  }
}

// The control whose pause is running, and where its press left the tool. Moving the tool or
// pressing another control ends the pause.
var just_pressed: (Control, Cut)? = none

action start_pause(control: Control, pointer: Pointer) {
  restart if running

  @just_pressed = (control, game.cut)
  await sleep(pause_after(control, pointer))
  @just_pressed = none
}

// Does the control's job, unless this is the second half of a double press.
pub fn once(control: Control, event: PointerEvent, job: fn()) {
  if event.click_count > 1 or @just_pressed == (control, game.cut) {
    // Otherwise the browser would flip a switch by itself.
    event.prevent_default()
    return
  }

  job()
  start_pause(control, pointer_of(event))
}
