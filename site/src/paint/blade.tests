import ../cut { Point, Tool }
import ../vector { line_through, ring_around }

// A tag is 46 mm by 22 before it's zoomed, and the road is 880 by 660.
fn expect_readable_tags(cut: Cut, zoom: F64) {
  tags = tag_centers(cut, zoom)
  expect tags.map(tag => tag.0) == [:mo, :bert]
  for (worker, spot) in tags {
    expect 23.0 * zoom <= spot.x <= 880.0 - 23.0 * zoom
    expect 11.0 * zoom <= spot.y <= 660.0 - 11.0 * zoom
    expect cut.owner(spot.to_point()) == worker
  }
}

test "both names can be read when the knife pivots at the road's edge" {
  expect_readable_tags(:line(line_through(Vector { x: 4.0, y: 247.0 }, 0.35)), 1.0)
}

test "both names can be read beside a wide ring on a phone" {
  expect_readable_tags(:ring(ring_around(road / 2.0, 340.0)), 1.92)
}

// In millimeters, at least 150 from the road's edge.
type InnerX = Int where 150 <= it <= 730
type InnerY = Int where 150 <= it <= 510

test "both names can be read for any cut that comes well onto the road" (
  tool: Tool,
  center: Point,
  x: InnerX,
  y: InnerY,
) {
  arm = Vector { x: F64(x), y: F64(y) } - Vector.of(center)
  for zoom in [1.0, 1.5, 2.0] {
    if tool == :knife {
      expect_readable_tags(:line(line_through(Vector.of(center), arm.angle())), zoom)
    } else if 50.0 <= arm.length() <= 360.0 {
      expect_readable_tags(:ring(ring_around(Vector.of(center), arm.length())), zoom)
    }
  }
}
