// Which pointer is dragging the tool, and by what grip.
import ./aim { Grip }

type Hold { pointer: Int, grip: Grip }

var hold: Hold? = none

// The pointer that pressed last has the tool.
pub fn start(pointer: Int, grip: Grip) { @hold = Hold { pointer, grip } }

pub fn grip_of(pointer: Int) -> Grip? {
  if @hold?.pointer == pointer { @hold?.grip } else { none }
}

pub fn let_go(pointer: Int) {
  if @hold?.pointer == pointer { end() }
}

// A drag lasts only while the player goes on aiming in the same way. So a new phase or lunch, the
// guide's switch and a look back all end it, or the pointer's next move would pull the tool from
// where they left it. A move by the keys or the slider doesn't.
pub fn end() { @hold = none }
