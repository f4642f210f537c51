// How far the green cut has got along the sweep.
import ./animation
import ./game

const wake_spacing = 14

// The sweep starts and ends slowly.
pub live step = {
  time = if game.phase == :sweeping { animation.progress } else { 1.0 }
  part = time * time * (3.0 - 2.0 * time)
  (part * F64(game.shown_sweep.size - 1)).round().to_int_clamped()
}

pub live green_cut = game.shown_sweep[@step]

// Some of the cuts that it has passed through.
pub live wake =
  List.filled_by(@step.ceil_div(wake_spacing), i => game.shown_sweep[i * wake_spacing])
