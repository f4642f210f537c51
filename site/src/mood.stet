// How each worker takes what's on the scales.
import ./cut { Worker }
import ./scales { Food, Part, Split, least_fair, winning_score }

pub type Mood = hungry | pleased | smug | short_of(Food)

pub fn mood_of(worker: Worker, splits: [Split]) -> Mood {
  // A worker complains exactly when they have under 46% of something.
  claim (result is :short_of(_))
    == any split in splits { split.part_for(worker).is_under(enough()) }

  // Nobody calls a cut fair unless both workers have at least 46% of everything.
  claim (result == :pleased)
    == (not splits.is_empty()
      and every split in splits { not split.smaller_part().is_under(enough()) })

  // They never complain about one food while having a smaller part of another.
  claim if result is :short_of(food) {
    any split in splits { split.food == food and got_least_of(worker, split, splits) }
  }

  // A tie goes to the food that comes first.
  claim if result is :short_of(food) {
    every split in splits {
      if got_least_of(worker, split, splits) { Int(food) <= Int(split.food) }
    }
  }

  if splits.is_empty() { return :hungry }
  unfair = splits.filter(split => split.score() < winning_score)
  if unfair.is_empty() { return :pleased }
  losses = unfair.filter(split => (split.mo < split.bert) == (worker == :mo))
  worst = least_fair(losses) else return :smug

  // Any food that isn't one of the losses leaves the worker at least 46%.
  prove worst.part_for(worker).is_under(enough())
  prove every other in splits {
    losses.has(other) == other.part_for(worker).is_under(enough())
  }

  prove every other in losses { other.part_for(worker) == other.smaller_part() }
  prove every other in splits {
    losses.has(other) or worst.part_for(worker).is_under(other.part_for(worker))
  } by {
    scales.parts_are_ordered(worst.part_for(worker), enough(), other.part_for(worker))
  }

  prove got_least_of(worker, worst, splits)

  :short_of(worst.food)
}

spec fn enough() -> Part { Part { crumbs: 46, out_of: 100 } }

spec fn got_least_of(worker: Worker, split: Split, splits: [Split]) -> Bool {
  every other in splits { not other.part_for(worker).is_under(split.part_for(worker)) }
}

pub table remark(worker: Worker, mood: Mood) -> Str {
  :mo   | :hungry            => "You left it on the road, Bert."
  :bert | :hungry            => "It's still good. Halves?"
  :mo   | :pleased           => "Can't say fairer than that."
  :bert | :pleased           => "Lovely. Bit gritty."
  :mo   | :smug              => "Looks fine to me."
  :bert | :smug              => "No complaints here."
  :mo   | :short_of(:bread)  => "He's got more bread!"
  :mo   | :short_of(:cheese) => "Oi, that's my cheese!"
  :mo   | :short_of(:pickle) => "I brought that pickle!"
  :bert | :short_of(:bread)  => "Call that half the bread?"
  :bert | :short_of(:cheese) => "Bit light on cheese here."
  :bert | :short_of(:pickle) => "Where's my pickle gone?"
}
