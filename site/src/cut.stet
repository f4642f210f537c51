// Points on the road, and the cuts that divide them. Everything here is a whole number, so there's
// never any doubt about which side of a cut a crumb is on.
must not panic

pub const units_per_millimeter = 10
pub const road_width = 8800
pub const road_height = 6600
pub const smallest_radius = 500
pub const largest_radius = 3600
pub const longest_step = 10_000

pub type Across = Int where 0 <= it <= road_width
pub type Down = Int where 0 <= it <= road_height
pub type Radius = Int where smallest_radius <= it <= largest_radius
pub type Step = Int where -longest_step <= it <= longest_step

pub data Point { x: Across, y: Down }

pub const middle = Point { x: road_width / 2, y: road_height / 2 }

// A line has no ends. It runs through its pivot, in the direction of dx and dy.
pub data Line { pivot: Point, dx: Step, dy: Step }
pub data Ring { center: Point, radius: Radius }
pub type Cut = line(Line) | ring(Ring)
pub type Tool = knife | cutter

pub table Worker | label: Str {
  mo             | "Mo"
  bert           | "Bert"
}

pub fn Cut.tool(self) -> Tool {
  if self is :line(_) { :knife } else { :cutter }
}

// The point by which a cut is moved.
pub fn Cut.center(self) -> Point {
  match self {
    :line(line) => line.pivot
    :ring(ring) => ring.center
  }
}

// Where the tool lies when a lunch is served.
pub fn Tool.resting_cut(self) -> Cut {
  claim result.tool() == self

  match self {
    :knife => :line(Line { pivot: middle, dx: 0, dy: longest_step })
    :cutter => :ring(Ring { center: middle, radius: 1500 })
  }
}

pub fn Point.squared_distance(self, other: Point) -> Int {
  (across, down) = (@x - other.x, @y - other.y)
  across * across + down * down
}

// Mo gets what's inside a ring, or on the screen's left of a line that points down it. She also
// gets a crumb that's exactly on the cut, since crumbs are never split.
pub fn Cut.owner(self, crumb: Point) -> Worker {
  is_for_mo = match self {
    :line(line) => line.lean(crumb) >= 0
    :ring(ring) => ring.center.squared_distance(crumb) <= ring.radius * ring.radius
  }

  if is_for_mo { :mo } else { :bert }
}

// This is zero on the line, and has a different sign on each side of it.
fn Line.lean(self, point: Point) -> Int { @dx * (point.y - @pivot.y) - @dy * (point.x - @pivot.x) }

// This is why a sweep works: whoever had too much at the start has too little half a turn later.
pub proof fn half_a_turn_swaps_sides(line: Line, turned: Line, crumb: Point) {
  require turned.pivot == line.pivot and turned.dx == -line.dx and turned.dy == -line.dy
  require line.lean(crumb) != 0
  claim Cut.line(line).owner(crumb) != Cut.line(turned).owner(crumb)
}

pub proof fn a_wider_ring_keeps_its_crumbs(ring: Ring, wider: Ring, crumb: Point) {
  require wider.center == ring.center and wider.radius >= ring.radius
  claim if Cut.ring(ring).owner(crumb) == :mo { Cut.ring(wider).owner(crumb) == :mo }
}
