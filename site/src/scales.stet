// Weighing the two sides of a cut, and scoring it.
import ./cut { Cut, Point, Worker }

// A cut wins if it leaves each worker at least this much of every food.
pub const least_fair_percent = 46
pub const winning_score = 2 * least_fair_percent

// When two foods are divided equally unfairly, the earlier one here gets the blame.
pub table Food | label: Str {
  bread        | "Bread"
  cheese       | "Cheese"
  pickle       | "Pickle"
}

pub type Score = Int where 0 <= it <= 100

// All of one food. Every crumb weighs the same.
pub data Portion { food: Food, crumbs: List<Point> }

// How many crumbs of one food each worker gets.
pub data Split { key food: Food, mo: Size, bert: Size }

pub fn Portion.split(self, cut: Cut) -> Split {
  claim result.food == @food
  claim result.mo == @crumbs.count(crumb => cut.owner(crumb) == :mo)
  claim result.bert == @crumbs.count(crumb => cut.owner(crumb) == :bert)

  // No crumb is lost, and none is handed out twice.
  claim result.mo + result.bert == @crumbs.size

  var mo: Size = 0, bert: Size = 0
  for crumb in @crumbs {
    match cut.owner(crumb) {
      :mo => mo += 1
      :bert => bert += 1
    }
  }

  Split { food: @food, mo, bert }
}

pub fn weigh(portions: [Portion], cut: Cut) -> List<Split> {
  claim result.size == portions.size
  claim every i in 0..portions.size {
    result[i] == portions[i].split(cut) and result[i].mo + result[i].bert == portions[i].crumbs.size
  }

  portions.map(portion => portion.split(cut))
}

// Mo's part of the food, from 0 to 1.
pub fn Split.fraction(self) -> F64 { F64(@mo) / (F64(@mo) + F64(@bert)) }

// The smaller share as a percentage of a true half. It's rounded down, so that a near miss never
// reads as a win.
pub fn Split.score(self) -> Score {
  claim @mo + @bert == 0 or result == 200 * min(@mo, @bert) / (@mo + @bert)
  claim (result == 100) == (@mo == @bert)
  claim (result >= winning_score) == (100 * min(@mo, @bert) >= 46 * (@mo + @bert))

  if @mo == @bert { return 100 }
  200 * Int(min(@mo, @bert)) / (Int(@mo) + @bert)
}

// Foods with the same score can still differ, so this compares the fractions without dividing.
fn Split.is_less_fair_than(self, other: Split) -> Bool {
  claim result == @smaller_part().is_under(other.smaller_part())

  // This covers a food with no crumbs, which has no fraction.
  if other.mo == other.bert { return @mo != @bert }
  min(@mo, @bert) * (Int(other.mo) + other.bert) < min(other.mo, other.bert) * (Int(@mo) + @bert)
}

// The food that gets the blame.
pub fn least_fair(splits: [Split]) -> Split? {
  claim if result is some(named) { splits.has(named) } else { splits.is_empty() }

  // No food is divided less fairly than the one that's named.
  claim if result is some(named) {
    every other in splits { not other.smaller_part().is_under(named.smaller_part()) }
  }

  // On an exact tie, bread comes before cheese, and cheese before pickle.
  claim if result is some(named) {
    every other in splits {
      if Int(other.food) < Int(named.food) { named.smaller_part().is_under(other.smaller_part()) }
    }
  }

  // No food has a lower score, so the cut's score is this one's.
  claim if result is some(named) {
    every other in splits { named.score() <= other.score() }
  }

  var worst = try splits.first()
  for split in splits {
    if worst.is_less_fair_than(split) { continue }
    if split.is_less_fair_than(worst) or Int(split.food) < Int(worst.food) { worst = split }
  }

  prove every other in splits { worst.score() <= other.score() } by {
    score_follows_part(worst, other)
  }

  worst
}

// A cut is scored by its least fairly divided food.
pub fn score(portions: [Portion], cut: Cut) -> Score {
  claim every portion in portions { result <= portion.split(cut).score() }
  claim portions.is_empty() or any portion in portions { result == portion.split(cut).score() }
  claim if portions.is_empty() { result == 100 }
  claim (result >= winning_score) == leaves_nobody_short(portions, cut)

  var lowest: Score = 100
  for portion in portions { lowest = min(lowest, portion.split(cut).score()) }

  lowest
}

// What the workers care about, said without the scales or the score.
pub spec fn leaves_nobody_short(portions: [Portion], cut: Cut) -> Bool {
  every portion in portions {
    100 * portion.crumbs.count(crumb => cut.owner(crumb) == :mo) >= 46 * portion.crumbs.size
      and 100 * portion.crumbs.count(crumb => cut.owner(crumb) == :bert) >= 46 * portion.crumbs.size
  }
}

// How much of a food someone got, as a fraction that's never rounded.
pub spec data Part { crumbs: Int, out_of: Int }

pub spec fn Part.is_under(self, other: Part) -> Bool {
  @crumbs * other.out_of < other.crumbs * @out_of
}

// A food with no crumbs counts as halved, as it does in the score.
pub spec fn Split.part_for(self, worker: Worker) -> Part {
  if @mo + @bert == 0 { return Part { crumbs: 1, out_of: 2 } }
  Part { crumbs: if worker == :mo { @mo } else { @bert }, out_of: @mo + @bert }
}

pub spec fn Split.smaller_part(self) -> Part {
  @part_for(if @mo < @bert { :mo } else { :bert })
}

// Comparing by cross-multiplying is transitive.
pub proof fn parts_are_ordered(low: Part, middle: Part, high: Part) {
  require low.out_of > 0 and middle.out_of > 0 and high.out_of > 0
  claim if not middle.is_under(low) and not high.is_under(middle) {
    not high.is_under(low) and low.is_under(high) == (low.is_under(middle) or middle.is_under(high))
  }
}

proof fn score_follows_part(worse: Split, better: Split) {
  require not better.smaller_part().is_under(worse.smaller_part())
  claim worse.score() <= better.score()

  // A score is the smaller part, rounded down to 200ths.
  rounded = Part { crumbs: worse.score(), out_of: 200 }
  prove not worse.smaller_part().is_under(rounded)
  parts_are_ordered(rounded, worse.smaller_part(), better.smaller_part())
  prove not better.smaller_part().is_under(rounded)
}
