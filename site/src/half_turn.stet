// Turning a line half round, so that Mo and Bert trade shares to the crumb.
import ./cut { Across, Cut, Line, Point, road_height, road_width }
import ./scales { Portion, score }

pub fn half_turned(line: Line, portions: [Portion]) -> Line {
  claim lies_back_along(result, line)
  claim every portion in portions {
    every crumb in portion.crumbs { Cut.line(result).owner(crumb) != Cut.line(line).owner(crumb) }
  }

  claim every portion in portions {
    portion.split(:line(result)).mo == portion.split(:line(line)).bert
      and portion.split(:line(result)).bert == portion.split(:line(line)).mo
  }

  claim score(portions, :line(result)) == score(portions, :line(line))

  // A crumb on the line would be Mo's either way round, so the line has to step off it.
  is_on_a_crumb = portions.any(portion => portion.crumbs.any(crumb => line.lean(crumb) == 0))
  pivot = if is_on_a_crumb { nearest_for_bert(line) } else { line.pivot }
  Line { pivot, dx: -line.dx, dy: -line.dy }
}

// They point opposite ways, and are so close that no point of the road lies between them.
pub spec fn lies_back_along(turned: Line, line: Line) -> Bool {
  turned.dx == -line.dx and turned.dy == -line.dy and every point: Point {
    (line.lean(point) <= 0 or turned.lean(point) <= 0)
      and (line.lean(point) >= 0 or turned.lean(point) >= 0)
  }
}

// The point on Bert's side of the road that's nearest to the line.
fn nearest_for_bert(line: Line) -> Point {
  claim line.lean(result) < 0
  claim every point: Point {
    line.lean(point) >= 0 or line.lean(point) <= line.lean(result)
  }

  var nearest: Point? = none
  for x in 0..=road_width {
    invariant every point: Point {
      if point.x < x and line.lean(point) < 0 {
        nearest is some(best) and line.lean(point) <= line.lean(best)
      }
    }

    beside = nearest_in_column(line, x) else continue
    if line.lean(beside) >= line.lean(nearest else beside) { nearest = beside }
  }

  nearest else panic("the line leaves Bert no road")
}

// This is none if Mo has the whole column.
fn nearest_in_column(line: Line, x: Across) -> Point? {
  claim if result is some(best) { line.lean(best) < 0 }
  claim every point: Point {
    if point.x == x and line.lean(point) < 0 {
      result is some(best) and line.lean(point) <= line.lean(best)
    }
  }

  // Bert is above a line that points right, and below one that points left. Beside an upright one,
  // any row is as near as another.
  rise = line.dy * (x - line.pivot.x)
  rows = if line.dx == 0 { 0 } else { (rise - 1).floor_div(line.dx.abs()) }
  y = if line.dx > 0 { line.pivot.y + rows } else { line.pivot.y - rows }
  on_road = Point { x, y: y.clamp(0, road_height) }
  if line.lean(on_road) < 0 { on_road } else { none }
}
