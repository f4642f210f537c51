// The player's best result for each dish, which the browser keeps.
import json { Json }
import ./menu { Dish }
import ./round { Round, Stars }

// Dishes are saved by name, so that the menu can be reordered. Other files can only change the
// stars by `award`.
pub type Record { stars: Map<Text, Stars> = Map() }
pub Record is Json

pub fn Record.new() -> Record { Record {} }

pub fn Record.stars_for(self, dish: Dish) -> Stars { @stars.get(dish.name) else 0 }

// This takes the round, so that a caller can't give the wrong stars or the wrong dish.
pub fn Record.award(edit self, round: Round) {
  spec dish = round.lunch.dish
  claim @stars_for(dish) == max(round.stars(), (old self).stars_for(dish))

  // No star is ever taken away.
  claim every other: Dish { @stars_for(other) >= (old self).stars_for(other) }

  // No other dish gains any.
  claim every other: Dish {
    other == dish or @stars_for(other) == (old self).stars_for(other)
  }

  @stars[round.lunch.dish.name] = max(round.stars(), @stars_for(round.lunch.dish))
}

pub fn Record.first_unwon(self) -> Dish? {
  claim if result is some(dish) { @stars_for(dish) == 0 }
  claim every other: Dish {
    if @stars_for(other) == 0 { result is some(dish) and Int(dish) <= Int(other) }
  }

  Dish.all.first_where(dish => @stars_for(dish) == 0)
}
