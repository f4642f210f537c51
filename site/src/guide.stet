// The bread guide, which shifts the knife or sizes the ring so that it halves the bread.
import ./aim
import ./cut { Cut, Point, Radius, Ring, largest_radius, smallest_radius }
import ./line_search { halving_line }
import ./menu { crumbs_in }
import ./scales { Portion }
import ./vector { Vector }

const half = crumbs_in(:bread) / 2
pub const leeway = 4

// Crumbs lie in rows, so a level knife can meet more at once than the leeway allows. Tilting it by
// one of these parts them. They're in degrees, and too slight to see.
const tilts = [0.0, 0.02, -0.02, 0.05, -0.05, 0.1, -0.1]

// Whether each worker gets half of the bread, give or take the leeway.
pub fn nearly_halves(bread: Portion, cut: Cut) -> Bool {
  claim result == gives_each_446(bread, cut)

  split = bread.split(cut)
  min(split.mo, split.bert) >= half - leeway
}

// This spells out README.md's figure, without the scales.
pub spec fn gives_each_446(bread: Portion, cut: Cut) -> Bool {
  bread.crumbs.count(crumb => cut.owner(crumb) == :mo) >= 446
    and bread.crumbs.count(crumb => cut.owner(crumb) == :bert) >= 446
}

// Keeps only the knife's angle, to the degree that the page shows, or the ring's center.
pub fn fitted(bread: Portion, cut: Cut) -> Cut {
  claim result.tool() == cut.tool()
  claim if cut is :ring(_) { result.center() == cut.center() }

  // The guide never gives up on a center where some ring would do.
  claim if cut is :ring(ring) and bread.crumbs.size == 900 {
    every radius: Radius {
      if gives_each_446(bread, ring_at(ring.center, radius)) { gives_each_446(bread, result) }
    }
  }

  match cut {
    :line(_) => knife_at(bread, aim.setting(cut))
    :ring(ring) => ring_at(ring.center, halving_radius(bread, ring.center))
  }
}

pub proof fn the_same_aim_gives_the_same_cut(bread: Portion, first: Cut, second: Cut) {
  require first.tool() == second.tool()
  require if first is :line(_) {
    aim.setting(first) == aim.setting(second)
  } else {
    first.center() == second.center()
  }

  claim if fitted(bread, first) returns one {
    if fitted(bread, second) returns other { one == other }
  }
}

fn knife_at(bread: Portion, degrees: Int) -> Cut {
  spots = bread.crumbs.map(crumb => Vector.of(crumb))
  for tilt in tilts {
    line = halving_line(spots, F64(degrees) + tilt)
    if nearly_halves(bread, line) { return line }
  }

  // No lunch is known to come to this, and a round would refuse the cut.
  halving_line(spots, F64(degrees))
}

fn ring_at(center: Point, radius: Radius) -> Cut { :ring(Ring { center, radius }) }

fn crumbs_within(bread: Portion, center: Point, radius: Radius) -> Int {
  bread.split(ring_at(center, radius)).mo
}

// The size of ring that comes nearest to holding half of the bread.
fn halving_radius(bread: Portion, center: Point) -> Radius {
  claim every other: Radius {
    (crumbs_within(bread, center, result) - 450).abs()
      <= (crumbs_within(bread, center, other) - 450).abs()
  }

  var narrow: Radius = smallest_radius, wide: Radius = largest_radius
  while wide - narrow > 1 {
    invariant narrow < wide
    invariant narrow == smallest_radius or crumbs_within(bread, center, narrow) < half
    invariant wide == largest_radius or crumbs_within(bread, center, wide) >= half

    between = (narrow + wide) / 2
    if crumbs_within(bread, center, between) < half { narrow = between } else { wide = between }
  }

  // Any other ring holds no more than the narrow one, or no less than the wide one.
  prove every other: Radius {
    if other <= narrow {
      crumbs_within(bread, center, other) <= crumbs_within(bread, center, narrow)
    } else {
      crumbs_within(bread, center, other) >= crumbs_within(bread, center, wide)
    }
  } by {
    if other <= narrow {
      a_wider_ring_holds_no_fewer(bread, center, other, narrow)
    } else {
      a_wider_ring_holds_no_fewer(bread, center, wide, other)
    }
  }

  shortfall = half - crumbs_within(bread, center, narrow)
  excess = crumbs_within(bread, center, wide) - half
  if shortfall < excess { narrow } else { wide }
}

proof fn a_wider_ring_holds_no_fewer(bread: Portion, center: Point, narrow: Radius, wide: Radius) {
  require narrow <= wide
  claim crumbs_within(bread, center, narrow) <= crumbs_within(bread, center, wide)
}
