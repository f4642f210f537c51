// Finds a fair line as the proof of the ham sandwich theorem does. At every angle, some line halves
// the bread. Half a turn swaps its sides, so somewhere on the way it halves the cheese too.
import ./cut { Cut }
import ./scales { Portion }
import ./vector { Vector, line_through }

const steps_per_half_turn = 360
const steps_between_openings = 20

// Lines that each halve the bread, from about the least fair to the cheese round to a fair one.
pub fn sweep(bread: Portion, cheese: Portion) -> List<Cut> {
  spots = bread.crumbs.map(crumb => Vector.of(crumb))
  start = step_that_favors_mo(spots, cheese)
  var cuts = List<Cut>()
  for step in start..=start + steps_per_half_turn {
    line = halving_line(spots, degrees_at(step))
    cuts.push(line)
    split = cheese.split(line)
    if split.mo <= split.bert { break }
  }

  cuts
}

fn step_that_favors_mo(bread: [Vector], cheese: Portion) -> Int {
  var best = 0, most = 0
  for step in 0..2 * steps_per_half_turn by steps_between_openings {
    share = cheese.split(halving_line(bread, degrees_at(step))).mo
    if share > most { (best, most) = (step, share) }
  }

  best
}

fn degrees_at(step: Int) -> F64 { 180.0 * F64(step) / F64(steps_per_half_turn) }

// Rounding to the road's units can leave this a few crumbs out.
pub fn halving_line(spots: [Vector], degrees: F64) -> Cut {
  angle = degrees.to_radians()
  across = Vector.toward(angle).quarter_turn()
  center = vector.mean(spots)
  offset = vector.median(spots.map(spot => (spot - center).dot(across)))
  :line(line_through(center + across * offset, angle))
}
