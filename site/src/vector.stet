// Smooth geometry in millimeters, for aiming, searching and drawing. Weighing never uses it.
import sorted
import ./cut { Line, Point, Ring, largest_radius, longest_step, smallest_radius }

const units_per_millimeter = F64(cut.units_per_millimeter)

// y points down the screen, so angles go clockwise.
pub data Vector { x: F64 = 0.0, y: F64 = 0.0 }
pub Vector is vector

pub const road = Vector.of(Point { x: cut.road_width, y: cut.road_height })

pub fn Vector.of(point: Point) -> Vector {
  Vector { x: F64(point.x), y: F64(point.y) } / units_per_millimeter
}

pub fn Vector.toward(angle: F64) -> Vector { Vector { x: angle.cos(), y: angle.sin() } }
pub fn Vector.length(self) -> F64 { @dot(self).sqrt() }
pub fn Vector.angle(self) -> F64 { @y.atan2(@x) }
pub fn Vector.dot(self, other: Vector) -> F64 { @x * other.x + @y * other.y }
pub fn Vector.quarter_turn(self) -> Vector { Vector { x: -@y, y: @x } }

pub fn Vector.distance_to_edge(self) -> F64 { min(min(@x, road.x - @x), min(@y, road.y - @y)) }

// The nearest point that's on the road.
pub fn Vector.to_point(self) -> Point {
  Point {
    x: (@x * units_per_millimeter).round().to_int_clamped(0, cut.road_width),
    y: (@y * units_per_millimeter).round().to_int_clamped(0, cut.road_height),
  }
}

pub fn line_through(pivot: Vector, angle: F64) -> Line {
  step = Vector.toward(angle) * F64(longest_step)
  Line {
    pivot: pivot.to_point(),
    dx: step.x.round().to_int_clamped(-longest_step, longest_step),
    dy: step.y.round().to_int_clamped(-longest_step, longest_step),
  }
}

// The nearest ring that the cutter can make.
pub fn ring_around(center: Vector, radius: F64) -> Ring {
  units = (radius * units_per_millimeter).round()
  Ring { center: center.to_point(), radius: units.to_int_clamped(smallest_radius, largest_radius) }
}

pub fn angle_of(line: Line) -> F64 { F64(line.dy).atan2(F64(line.dx)) }
pub fn radius_of(ring: Ring) -> F64 { F64(ring.radius) / units_per_millimeter }

pub fn mean(spots: [Vector]) -> Vector {
  Vector { x: spots.sum(spot => spot.x), y: spots.sum(spot => spot.y) } / F64(spots.size)
}

// A length that half of these are below, and half above.
pub fn median(take lengths: List<F64>) -> F64 {
  require not lengths.is_empty()

  half = lengths.size / 2
  sorted.select_nth(edit lengths, half, (a, b) => a < b)
  ((lengths[..half].max() else lengths[half]) + lengths[half]) / 2.0
}
