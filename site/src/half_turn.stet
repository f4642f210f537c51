// Turning a line half round, so that Mo and Bert trade shares to the crumb.
import ./cut { Cut, Line, Point, road_height, road_width }
import ./scales { Portion }

pub fn half_turned(line: Line, portions: [Portion]) -> Line {
  claim lies_back_along(result, line)
  claim every portion in portions {
    every crumb in portion.crumbs { Cut.line(result).owner(crumb) != Cut.line(line).owner(crumb) }
  }

  // A crumb on the line would be Mo's either way round, so the line has to step off it.
  is_on_a_crumb = portions.any(portion => portion.crumbs.any(crumb => line.lean(crumb) == 0))
  pivot = if is_on_a_crumb { nearest_for_bert(line) } else { line.pivot }
  Line { pivot, dx: -line.dx, dy: -line.dy }
}

// They point opposite ways, and are so close that no point of the road lies between them.
pub spec fn lies_back_along(turned: Line, line: Line) -> Bool {
  turned.dx == -line.dx and turned.dy == -line.dy and every point: Point {
    (line.lean(point) <= 0 or turned.lean(point) <= 0)
      and (line.lean(point) >= 0 or turned.lean(point) >= 0)
  }
}

// The point on Bert's side of the road that's nearest to the line.
fn nearest_for_bert(line: Line) -> Point {
  claim line.lean(result) < 0
  claim every point: Point {
    line.lean(point) >= 0 or line.lean(point) <= line.lean(result)
  }

  var nearest: Point? = none
  for x in 0..=road_width {
    // Beside an upright line, any row is as near as another.
    rise = if line.dx == 0 { 0 } else { line.dy * (x - line.pivot.x) / line.dx }
    for beside in [-1, 0, 1] {
      point = Point { x, y: (line.pivot.y + rise + beside).clamp(0, road_height) }
      if line.lean(point) >= 0 { continue }
      if line.lean(point) >= line.lean(nearest else point) { nearest = point }
    }
  }

  nearest else panic("the line leaves Bert no road")
}
