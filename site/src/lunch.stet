// A lunch that's fit to serve. Other files can only get one from `Lunch.checked`, so whatever made
// the food and proposed the answer needs no proof of its own.
import ./cut { Cut, Worker }
import ./menu { Dish, crumbs_in }
import ./scales { Food, Portion, leaves_nobody_short, winning_score }

pub type Lunch {
  pub readonly dish: Dish,
  pub readonly portions: List<Portion>,
  pub readonly answer: Cut,
}
  claim is_as_ordered(@dish, @portions)
  claim @answer.tool() == if has_pickle(@dish) { :cutter } else { :knife }
  claim leaves_nobody_short(@portions, @answer)

// Returns none unless the food is all there, and the answer wins with the dish's tool.
pub fn Lunch.checked(dish: Dish, portions: [Portion], answer: Cut) -> Lunch? {
  claim (result is not none)
    == (is_as_ordered(dish, portions)
      and answer.tool() == dish.tool()
      and leaves_nobody_short(portions, answer))
  claim if result is some(lunch) {
    lunch.dish == dish and lunch.portions == portions and lunch.answer == answer
  }

  if not is_complete(dish, portions) or answer.tool() != dish.tool() { return none }
  if scales.score(portions, answer) < winning_score { return none }
  Lunch { dish, portions, answer }
}

pub fn Lunch.bread(self) -> read Portion {
  claim result.food == :bread and result.crumbs.size == 900

  @portions[0]
}

fn is_complete(dish: Dish, portions: [Portion]) -> Bool {
  has_its_foods = match portions.map(portion => portion.food) {
    [:bread, :cheese] => dish.pickle == 0
    [:bread, :cheese, :pickle] => dish.pickle > 0
    else => false
  }

  has_its_foods and portions.all(portion => portion.crumbs.size == crumbs_in(portion.food))
}

// These two spell out README.md's figures, so that a slip in the menu's tables is caught too.
spec fn has_pickle(dish: Dish) -> Bool { Int(dish) >= 4 }

pub spec fn is_as_ordered(dish: Dish, portions: [Portion]) -> Bool {
  portions.size == (if has_pickle(dish) { 3 } else { 2 })
    and is_all_of(portions[0], :bread, 900)
    and is_all_of(portions[1], :cheese, 600)
    and (not has_pickle(dish) or is_all_of(portions[2], :pickle, 300))
}

spec fn is_all_of(portion: Portion, food: Food, crumbs: Int) -> Bool {
  portion.food == food and portion.crumbs.size == crumbs
}

// An answer never wins just because there's nothing to share.
pub proof fn nobody_goes_hungry(lunch: Lunch, worker: Worker) {
  claim not lunch.portions.is_empty()
  claim every portion in lunch.portions {
    portion.crumbs.count(crumb => lunch.answer.owner(crumb) == worker) > 0
  }
}
