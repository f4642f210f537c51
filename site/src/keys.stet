// Playing by the keyboard.
import widgets/shortcuts { Command }
import ./aim { Nudge }
import ./game

pub type Move = nudge(Nudge) | switch_guide | weigh

pub const commands: List<Command<Move>> = [
  Command { id: :nudge(:left), label: "Move left", keys: "left" },
  Command { id: :nudge(:right), label: "Move right", keys: "right" },
  Command { id: :nudge(:up), label: "Move up", keys: "up" },
  Command { id: :nudge(:down), label: "Move down", keys: "down" },
  Command { id: :nudge(:less), label: "Turn counterclockwise, or shrink the ring", keys: "q" },
  Command { id: :nudge(:more), label: "Turn clockwise, or widen the ring", keys: "e" },
  Command { id: :switch_guide, label: "Switch the bread guide", keys: "g" },
  Command { id: :weigh, label: "Cut and weigh", keys: "c" },
]

var listener = shortcuts.Listener()

pub fn press(event: KeyEvent) {
  if not game.can_aim { return }
  move = @listener.press(event, commands) else return
  match move {
    :nudge(way) => game.move_tool(aim.nudged(game.cut, way))
    :switch_guide => if not event.repeat { game.switch_guide(not game.is_guided) }
    :weigh => if not event.repeat { game.make_cut() }
  }
}
