// Which pointer is dragging the tool, and by what grip.
import ./aim { Grip }

type Hold { pointer: Int, grip: Grip }

var hold: Hold? = none

// The pointer that pressed last has the tool.
pub fn start(pointer: Int, grip: Grip) { @hold = Hold { pointer, grip } }

pub fn grip_of(pointer: Int) -> Grip? {
  if @hold?.pointer == pointer { @hold?.grip } else { none }
}

pub fn let_go(pointer: Int) {
  if @hold?.pointer == pointer { end() }
}

// A grip suits only the moment in the round when it was taken. So whatever happens to the round
// ends the drag, or the pointer's next move could undo a look back, or move a tool that has cut.
// Moving the tool by the keys or the slider doesn't.
pub fn end() { @hold = none }
