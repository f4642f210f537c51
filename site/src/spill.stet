// What the roller does to a lunch. Each food's crumbs lie on a roughened grid, so a patch's area is
// an honest guide to its weight. The foods' grids are staggered, so none hides another.
//
// A link holds only a seed, so any change to the sums here alters every linked lunch.
import math { pi, tau }
import random { Rng }
import ./cut { Point }
import ./menu { Dish, crumbs_in }
import ./scales { Food, Portion }
import ./vector { Vector, road }

const column_gap = 11.0
const row_gap = 9.5
const roughness = 1.3
const verge = 42.0
const stray_chance = 0.05

// A slice, a wedge or a round, which is stretched along the road and has a wavy edge.
type Patch { center: Vector, radius: F64, corners: F64, turn: F64, stretch: F64, phase: F64 }

table corners_of(food: Food) -> F64 {
  :bread  => 4.0
  :cheese => 3.0
  :pickle => 12.0
}

// The bread always comes first, then the cheese, and then any pickle.
pub fn flatten(dish: Dish, edit rng: Rng) -> List<Portion> {
  var portions = List<Portion>(), underneath: Patch? = none
  for food in Food.all {
    if dish.patches_of(food) == 0 { continue }
    patches = drop_patches(food, dish.patches_of(food), underneath, edit rng)
    portions.push(Portion { food, crumbs: crumble(food, patches, edit rng) })
    underneath = rng.choice(patches)
  }

  portions
}

fn between(edit rng: Rng, low: F64, high: F64) -> F64 { low + (high - low) * rng.float() }

// The first patch overlaps one of the food before it, and the rest keep apart from each other.
fn drop_patches(food: Food, count: Size, underneath: Patch?, edit rng: Rng) -> List<Patch> {
  usual_radius = (F64(crumbs_in(food)) * column_gap * row_gap / F64(count) / pi).sqrt()
  var patches = List<Patch>()
  for index in 0..count {
    radius = usual_radius * (if count == 1 { 1.0 } else { between(edit rng, 0.7, 1.3) })
    spot = if index == 0 and underneath is some(other) {
      other.center + Vector.toward(tau * rng.float()) * (0.8 * (other.radius + radius))
    } else {
      roomy_spot(patches, radius, edit rng)
    }

    patches.push(Patch {
      center: clear_of_verge(spot, radius),
      radius,
      corners: corners_of(food),
      turn: tau * rng.float(),
      stretch: between(edit rng, 1.0, 1.25),
      phase: tau * rng.float(),
    })
  }

  patches
}

// Of a few random spots, the one that's furthest from the patches so far.
fn roomy_spot(patches: [Patch], radius: F64, edit rng: Rng) -> Vector {
  var best = Vector {}, most_room = -1.0
  for _ in 0..4 {
    spot = clear_of_verge(Vector { x: road.x * rng.float(), y: road.y * rng.float() }, radius)
    room = patches.map(patch => (patch.center - spot).length()).min() else 0.0
    if room > most_room { (best, most_room) = (spot, room) }
  }

  best
}

fn clear_of_verge(spot: Vector, radius: F64) -> Vector {
  (across, down) = (verge + 1.3 * radius, verge + radius)
  Vector { x: spot.x.clamp(across, road.x - across), y: spot.y.clamp(down, road.y - down) }
}

// This is 0 in the middle of the patch, and 1 along its edge.
fn Patch.remoteness(self, spot: Vector) -> F64 {
  offset = Vector { x: (spot.x - @center.x) / @stretch, y: (spot.y - @center.y) * @stretch }
  angle = offset.angle()
  half_side = pi / @corners
  from_side = (angle - @turn).floor_mod(2.0 * half_side) - half_side
  polygon = half_side.cos().sqrt() / from_side.cos()
  waves = 0.06 * (5.0 * angle + @phase).sin() + 0.04 * (11.0 * angle + 3.0 * @phase).sin()
  offset.length() / (@radius * (polygon + waves))
}

// Crumbs fill the sites that are deepest in a patch, which makes their number exact.
fn crumble(food: Food, patches: [Patch], edit rng: Rng) -> List<Point> {
  var ranked = List<(F64, Point)>()
  for site in sites(food, edit rng) {
    remoteness = patches.map(patch => patch.remoteness(site)).min() else continue
    luck = between(edit rng, if rng.chance(stray_chance) { 0.5 } else { 0.93 }, 1.0)
    ranked.push((remoteness * luck, site.to_point()))
  }

  ranked.sort_by(entry => entry.0)
  ranked[..crumbs_in(food)].map(entry => entry.1)
}

fn sites(food: Food, edit rng: Rng) -> List<Vector> {
  stagger = Vector { x: column_gap / 2.0, y: row_gap / 3.0 } * F64(Int(food))
  var found = List<Vector>()
  for row in 0..(road.y / row_gap).to_int_clamped() {
    for column in 0..(road.x / column_gap).to_int_clamped() {
      site = stagger + Vector {
        x: (F64(column) + F64(row % 2) / 2.0) * column_gap
          + between(edit rng, -roughness, roughness),
        y: F64(row) * row_gap + between(edit rng, -roughness, roughness),
      }

      if site.distance_to_edge() > verge { found.push(site) }
    }
  }

  found
}
