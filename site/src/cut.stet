// Points on the road, and the cuts that divide them. Everything here is a whole number, so there's
// never any doubt about which side of a cut a crumb is on.
must not panic

pub const units_per_millimeter = 10
pub const road_width = 8800
pub const road_height = 6600
pub const smallest_radius = 500
pub const largest_radius = 3600
pub const longest_step = 10_000

pub type Across = Int where 0 <= it <= road_width
pub type Down = Int where 0 <= it <= road_height
pub type Radius = Int where smallest_radius <= it <= largest_radius
pub type Step = Int where -longest_step <= it <= longest_step

pub data Point { x: Across, y: Down }

pub const middle = Point { x: road_width / 2, y: road_height / 2 }

// A line has no ends. It runs through its pivot, in the direction of dx and dy. With no direction,
// it would have no sides.
pub data Line { pivot: Point, dx: Step, dy: Step } where dx != 0 or dy != 0
pub data Ring { center: Point, radius: Radius }
pub type Cut = line(Line) | ring(Ring)
pub type Tool = knife | cutter

pub table Worker | label: Str {
  mo             | "Mo"
  bert           | "Bert"
}

pub fn Cut.tool(self) -> Tool {
  if self is :line(_) { :knife } else { :cutter }
}

// The point by which a cut is moved.
pub fn Cut.center(self) -> Point {
  match self {
    :line(line) => line.pivot
    :ring(ring) => ring.center
  }
}

// Where the tool lies when a lunch is served.
pub fn Tool.resting_cut(self) -> Cut {
  claim result.tool() == self

  match self {
    :knife => :line(Line { pivot: middle, dx: 0, dy: longest_step })
    :cutter => :ring(Ring { center: middle, radius: 1500 })
  }
}

pub fn Point.squared_distance(self, other: Point) -> Int {
  (across, down) = (@x - other.x, @y - other.y)
  across * across + down * down
}

// Mo gets what's inside a ring, or on the screen's left of a line that points down it. She also
// gets a crumb that's exactly on the cut, since crumbs are never split.
pub fn Cut.owner(self, crumb: Point) -> Worker {
  claim if self is :line(line) { (result == :bert) == is_nearer_to_bert(line, crumb) }
  claim if self is :ring(ring) {
    (result == :bert)
      == (squared_gap(crumb, ring.center.x, ring.center.y) > ring.radius * ring.radius)
  }

  claim if is_on(self, crumb) { result == :mo }

  is_for_mo = match self {
    :line(line) => line.lean(crumb) >= 0
    :ring(ring) => ring.center.squared_distance(crumb) <= ring.radius * ring.radius
  }

  if is_for_mo { :mo } else { :bert }
}

// This is zero on the line, and negative on Bert's side of it.
pub fn Line.lean(self, point: Point) -> Int {
  @dx * (point.y - @pivot.y) - @dy * (point.x - @pivot.x)
}

// A knife that has only slid along its own length has a new pivot, but makes the same cut.
pub fn Cut.is_same_as(self, other: Cut) -> Bool {
  claim if self == other { result }
  claim if self is :line(line) and other is :line(slid) {
    if slid.dx == line.dx and slid.dy == line.dy and is_on(self, slid.pivot) { result }
  }

  // A cut that could share out any crumb differently is a different cut.
  claim if result {
    every crumb: Point { @owner(crumb) == other.owner(crumb) }
  }

  (:line(first), :line(second)) = (self, other) else return self == other
  is_parallel = first.dx * second.dy == first.dy * second.dx
  points_the_same_way = first.dx * second.dx + first.dy * second.dy > 0
  is_parallel and points_the_same_way and first.lean(second.pivot) == 0
}

spec fn squared_gap(crumb: Point, x: Int, y: Int) -> Int {
  (crumb.x - x) * (crumb.x - x) + (crumb.y - y) * (crumb.y - y)
}

// The sides, said without `lean`. The workers face each other across the pivot, a step from it. If
// the line points down the screen, Bert is on the right.
spec fn is_nearer_to_bert(line: Line, crumb: Point) -> Bool {
  squared_gap(crumb, line.pivot.x + line.dy, line.pivot.y - line.dx)
    < squared_gap(crumb, line.pivot.x - line.dy, line.pivot.y + line.dx)
}

// A crumb is on a line if some number of steps, which needn't be whole, leads there from the pivot.
spec fn is_on(cut: Cut, crumb: Point) -> Bool {
  match cut {
    :line(line) => any steps: Int {
      any out_of: Int {
        out_of != 0
          and out_of * (crumb.x - line.pivot.x) == steps * line.dx
          and out_of * (crumb.y - line.pivot.y) == steps * line.dy
      }
    }
    :ring(ring) => squared_gap(crumb, ring.center.x, ring.center.y) == ring.radius * ring.radius
  }
}

// No knife that's clear of the road's edge hands the whole road to one worker.
pub proof fn a_line_has_two_sides(line: Line, worker: Worker) {
  require 0 < line.pivot.x < road_width and 0 < line.pivot.y < road_height
  claim any crumb: Point { Cut.line(line).owner(crumb) == worker }

  beside = Point { x: line.pivot.x + line.dy.clamp(-1, 1), y: line.pivot.y - line.dx.clamp(-1, 1) }
  prove Cut.line(line).owner(line.pivot) == :mo and Cut.line(line).owner(beside) == :bert
}
