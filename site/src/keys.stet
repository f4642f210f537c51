// Playing by the keyboard.
import widgets/shortcuts { Command }
import ./aim
import ./game
import ./vector { Vector }

// In millimeters. It's fine enough to land well inside the winning margin.
const step = 3.0

pub type Move = left | right | up | down | less | more | weigh

pub const commands: List<Command<Move>> = [
  Command { id: :left, label: "Move left", keys: "left" },
  Command { id: :right, label: "Move right", keys: "right" },
  Command { id: :up, label: "Move up", keys: "up" },
  Command { id: :down, label: "Move down", keys: "down" },
  Command { id: :less, label: "Turn counterclockwise, or shrink the ring", keys: "q" },
  Command { id: :more, label: "Turn clockwise, or widen the ring", keys: "e" },
  Command { id: :weigh, label: "Cut and weigh", keys: "c" },
]

var listener = shortcuts.Listener()

pub fn press(event: KeyEvent) {
  if game.phase != :aiming { return }
  move = @listener.press(event, commands) else return
  match move {
    :left => game.nudge(Vector { x: -step })
    :right => game.nudge(Vector { x: step })
    :up => game.nudge(Vector { y: -step })
    :down => game.nudge(Vector { y: step })
    :less => game.adjust(aim.setting(game.cut) - 1)
    :more => game.adjust(aim.setting(game.cut) + 1)
    :weigh => game.make_cut()
  }
}
