import ./cut { Cut, Point }
import ./scales { Portion }

// Counts Mo's crumbs by angles and distances, without any of the page's own weighing.
pub fn counted_for_mo(portion: Portion, cut: Cut) -> Int {
  portion.crumbs.count(crumb => match cut {
    :line(line) => {
      (x, y) = offset(line.pivot, crumb)
      x.hypot(y) * (y.atan2(x) - F64(line.dy).atan2(F64(line.dx))).sin() > -0.000001
    }
    :ring(ring) => {
      (x, y) = offset(ring.center, crumb)
      x.hypot(y) < F64(ring.radius) + 0.000001
    }
  })
}

fn offset(from: Point, to: Point) -> (F64, F64) { (F64(to.x - from.x), F64(to.y - from.y)) }
