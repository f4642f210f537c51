// Finds a way to win by the keys, which are the coarsest of the controls.
import ./aim { Nudge, key_step }
import ./cut { Cut, Tool }
import ./lunch { Lunch }
import ./scales { leaves_nobody_short, score, winning_score }
import ./vector { Vector }

// The nearest that the keys come to the answer nearly always wins, so it's tried first.
const extra_presses = [0, -1, 1]

// Where these presses take a tool from its rest.
pub fn cut_after(tool: Tool, presses: [Nudge]) -> Cut {
  claim result.tool() == tool

  var cut = tool.resting_cut()
  for press in presses { cut = aim.nudged(cut, press) }

  cut
}

// This only looks within a press of the lunch's answer.
pub fn way_to_win(lunch: Lunch) -> List<Nudge>? {
  claim if result is some(presses) {
    leaves_nobody_short(lunch.portions, cut_after(lunch.answer.tool(), presses))
  }

  tool = lunch.answer.tool()
  steps = (Vector.of(lunch.answer.center()) - Vector.of(tool.resting_cut().center())) / key_step
  (across, down) = (steps.x.round().to_int_clamped(), steps.y.round().to_int_clamped())
  more = aim.setting(lunch.answer) - aim.setting(tool.resting_cut())
  for extra_more in extra_presses {
    for extra_across in extra_presses {
      for extra_down in extra_presses {
        presses = repeated(across + extra_across, :right, :left)
          + repeated(down + extra_down, :down, :up)
          + repeated(more + extra_more, :more, :less)
        if score(lunch.portions, cut_after(tool, presses)) >= winning_score { return presses }
      }
    }
  }

  none
}

fn repeated(count: Int, forward: Nudge, back: Nudge) -> List<Nudge> {
  List.filled(count.abs(), if count > 0 { forward } else { back })
}
