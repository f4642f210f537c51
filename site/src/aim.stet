// How the player's hand moves a cut.
import ./cut { Cut, Line, Ring }
import ./vector { Vector, angle_of, line_through, radius_of, ring_around }

const handle_distance = 200.0

// In millimeters.
pub const key_step = 3.0

// What one press of a key does.
pub type Nudge = left | right | up | down | less | more

// Each grip keeps how far off the pointer was when it took hold, so that nothing jumps.
pub type Grip = slide(Vector) | turn(F64) | resize(F64) | swing(hub: Vector, offset: F64)

pub fn handles(line: Line) -> List<Vector> {
  (pivot, arm) = (Vector.of(line.pivot), Vector.toward(angle_of(line)) * handle_distance)
  [pivot + arm, pivot - arm]
}

// A press within reach of a handle turns a line, and one on the rim resizes a ring. A press
// anywhere else slides the cut.
pub fn grab(cut: Cut, pointer: Vector, reach: F64) -> Grip {
  arm = pointer - Vector.of(cut.center())
  match cut {
    :line(line) if handles(line).any(handle => (pointer - handle).length() <= reach) => {
      :turn(arm.angle() - angle_of(line))
    }
    :ring(ring) if (arm.length() - radius_of(ring)).abs() <= min(reach, radius_of(ring) / 2.0) => {
      :resize(arm.length() - radius_of(ring))
    }
    else => :slide(arm)
  }
}

// With the bread guide on, any press slides a ring or swings a line. The guide moves a line's
// pivot, so it swings about a hub that stays still.
pub fn grab_guided(cut: Cut, pointer: Vector, reach: F64) -> Grip {
  center = Vector.of(cut.center())
  :line(line) = cut else return :slide(pointer - center)

  // A hub that was under the pointer would spin the line at the slightest move.
  hub = if (pointer - center).length() <= reach { handles(line)[0] } else { center }
  :swing(hub, (pointer - hub).angle() - angle_of(line))
}

pub fn dragged(cut: Cut, grip: Grip, pointer: Vector) -> Cut {
  center = Vector.of(cut.center())
  match grip {
    :slide(offset) => moved(cut, pointer - offset - center)
    :turn(offset) => :line(line_through(center, (pointer - center).angle() - offset))
    :resize(offset) => :ring(ring_around(center, (pointer - center).length() - offset))
    :swing(hub, offset) => :line(line_through(center, (pointer - hub).angle() - offset))
  }
}

// The cut's center stops at the edge of the road.
fn moved(cut: Cut, step: Vector) -> Cut {
  center = (Vector.of(cut.center()) + step).to_point()
  match cut {
    :line(line) => :line(Line { ..line, pivot: center })
    :ring(ring) => :ring(Ring { ..ring, center })
  }
}

// A line's angle in degrees, or a ring's radius in millimeters.
pub fn setting(cut: Cut) -> Int {
  match cut {
    :line(line) => angle_of(line).to_degrees().round().to_int_clamped().floor_mod(360)
    :ring(ring) => radius_of(ring).round().to_int_clamped()
  }
}

pub fn with_setting(cut: Cut, value: Int) -> Cut {
  center = Vector.of(cut.center())
  match cut.tool() {
    :knife => :line(line_through(center, F64(value).to_radians()))
    :cutter => :ring(ring_around(center, F64(value)))
  }
}

pub fn nudged(cut: Cut, nudge: Nudge) -> Cut {
  claim result.tool() == cut.tool()

  match nudge {
    :left => moved(cut, Vector { x: -key_step })
    :right => moved(cut, Vector { x: key_step })
    :up => moved(cut, Vector { y: -key_step })
    :down => moved(cut, Vector { y: key_step })
    :less => with_setting(cut, setting(cut) - 1)
    :more => with_setting(cut, setting(cut) + 1)
  }
}
