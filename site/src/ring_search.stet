// Looks for a fair ring. Around any center, one size of ring halves the bread, so only the center
// has to be found. There may be none within the cutter's reach, and then the answer is a poor one.
import math { tau }
import ./cut { Cut, largest_radius }
import ./scales { Portion }
import ./vector { Vector, ring_around, road }

// Each pass looks at a grid round the best center so far: its spacing, and its reach in cells.
const passes = [(70.0, 4), (20.0, 3), (6.0, 2), (2.0, 2)]

// The trail chooses its heading once in each stride, and has rings in between so that it plays
// smoothly.
const stride = 5.0
const rings_per_stride = 4
const longest_trail = 200
const turns = [0.0, -0.25, 0.25, -0.6, 0.6]
const first_headings = 12
const most_cheese_error = 0.02

type Search { bread: List<Vector>, cheese: Portion, pickle: Portion }

// Rings that each halve the bread and stay close to halving the cheese, ending at the best one that
// was found. The trail is traced backward from there, so it leaves out the search's dead ends.
pub fn sweep(bread: Portion, cheese: Portion, pickle: Portion) -> List<Cut> {
  search = Search { bread: bread.crumbs.map(crumb => Vector.of(crumb)), cheese, pickle }
  search.trail_from(search.best_center()).reversed()
}

fn Search.halving_ring(self, center: Vector) -> Cut {
  :ring(ring_around(center, vector.median(@bread.map(spot => (spot - center).length()))))
}

fn error(portion: Portion, cut: Cut) -> F64 { (portion.split(cut).fraction() - 0.5).abs() }

fn Search.best_center(self) -> Vector {
  var best = road / 2.0
  for (spacing, reach) in passes {
    best = grid(best, spacing, reach).min_by(center => {
      ring = @halving_ring(center)
      error(@cheese, ring).hypot(error(@pickle, ring))
    }) else best
  }

  best
}

fn grid(center: Vector, spacing: F64, reach: Int) -> List<Vector> {
  var spots = List<Vector>()
  for row in -reach..=reach {
    for column in -reach..=reach {
      spot = center + Vector { x: F64(column), y: F64(row) } * spacing
      if spot.distance_to_edge() > 0.0 { spots.push(spot) }
    }
  }

  spots
}

fn Search.trail_from(self, start: Vector) -> List<Cut> {
  all_round = List.filled_by(first_headings, i => tau * F64(i) / F64(first_headings))
  var center = start, heading = @best_for_cheese(start, all_round)
  var rings: List<Cut> = [@halving_ring(start)]
  for step in 1..=longest_trail {
    center += Vector.toward(heading) * (stride / F64(rings_per_stride))
    ring = @halving_ring(center)
    is_too_wide = ring is :ring(shape) and shape.radius == largest_radius
    if is_too_wide or center.distance_to_edge() < 0.0 { break }
    if error(@cheese, ring) > most_cheese_error { break }
    rings.push(ring)
    if step % rings_per_stride == 0 {
      heading = @best_for_cheese(center, turns.map(turn => heading + turn))
    }
  }

  rings
}

fn Search.best_for_cheese(self, from: Vector, headings: [F64]) -> F64 {
  headings.min_by(heading => error(@cheese, @halving_ring(from + Vector.toward(heading) * stride)))
    else panic("there's always a heading to choose")
}
