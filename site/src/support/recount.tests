// A second opinion on the shares, which has to stay apart from the code that it checks.
import ../cut { Cut, Point }
import ../menu { Dish }
import ../scales { Portion }
import ./served { sample_lunch }

// Counts Mo's crumbs by angles and distances, without any of the page's own weighing.
pub fn counted_for_mo(portion: Portion, cut: Cut) -> Int {
  portion.crumbs.count(crumb => match cut {
    :line(line) => {
      (x, y) = offset(line.pivot, crumb)
      x.hypot(y) * (y.atan2(x) - F64(line.dy).atan2(F64(line.dx))).sin() > -0.000001
    }
    :ring(ring) => {
      (x, y) = offset(ring.center, crumb)
      x.hypot(y) < F64(ring.radius) + 0.000001
    }
  })
}

fn offset(from: Point, to: Point) -> (F64, F64) { (F64(to.x - from.x), F64(to.y - from.y)) }

pub fn counted_shares(dish: Dish, cut: Cut) -> List<Text> {
  sample_lunch(dish).portions.flat_map(portion => {
    mo = counted_for_mo(portion, cut)
    shares: List<Text> = ["Mo: {mo}", "Bert: {portion.crumbs.size - mo}"]
    shares
  })
}
