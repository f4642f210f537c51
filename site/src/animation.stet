// The clock for the roller, the weighing and the sweep.
import ./play { Phase }

// How much of the animation has passed, from 0 to 1.
pub var progress = 0.0

// This is none for a phase that waits for the player.
pub table seconds_for(phase: Phase, is_round_over: Bool) -> F64? {
  :rolling             | _     => 2.4
  :weighing            | false => 1.1
  :weighing            | true  => 2.6
  :sweeping            | _     => 5.0
  :aiming or :finished | _     => none
}

pub fn rewind() { @progress = 0.0 }

pub fn run(seconds: F64) {
  var last_frame = await Window.next_frame()
  while @progress < 1.0 {
    now = await Window.next_frame()

    // A hidden tab gets no frames, so a long gap counts as a short one.
    @progress = min(1.0, @progress + min(now - last_frame, 250.0) / 1000.0 / seconds)
    last_frame = now
  }
}
