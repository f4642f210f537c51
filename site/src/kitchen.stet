// Makes lunches, and throws them away until one passes its check and is a good puzzle.
import random
import ./aim { Nudge }
import ./cut { Cut }
import ./line_search
import ./lunch { Lunch }
import ./menu { Dish }
import ./reach
import ./ring_search
import ./scales { Portion, leaves_nobody_short, score, winning_score }
import ./spill

// The page's answer is well inside the margin, which leaves the player some room around it.
const least_answer_score = 98
const most_opening_score = 70
const clearly_losing_score = 88
const shortest_sweep = 60

// The sweep is what the page plays once the player has finished.
pub type Serving {
  pub readonly lunch: Lunch,
  pub readonly sweep: List<Cut>,
  pub readonly way_to_win: List<Nudge>,
}
  claim @sweep.last() == @lunch.answer
  claim every cut in @sweep { exactly_halves_bread(@lunch.portions, cut) }
  claim score(@lunch.portions, @lunch.answer) >= 98
  // The sweep has something to find, and nobody wins without moving the tool.
  claim @sweep.first() is some(start) and not leaves_nobody_short(@lunch.portions, start)
  claim not leaves_nobody_short(@lunch.portions, @lunch.answer.tool().resting_cut())
  // The answer may be finer than the controls, so there's also a way to win by the keys alone.
  claim leaves_nobody_short(@lunch.portions, reach.cut_after(@lunch.answer.tool(), @way_to_win))

// The same dish and seed always give the same lunch.
pub fn serve(dish: Dish, seed: Int) -> Serving {
  claim result.lunch.dish == dish
  claim result.lunch.answer.tool() == dish.tool()

  var rng = random.stream(seed, dish.number())
  loop {
    portions = spill.flatten(dish, edit rng)
    if score(portions, dish.tool().resting_cut()) > most_opening_score { continue }

    // Rounding to the road's units leaves some of the search's cuts a crumb out.
    sweep =
      last_approach(portions, search(portions)).filter(cut => exactly_halves_bread(portions, cut))
    answer = sweep.last() else continue
    if not is_worth_watching(portions, sweep) { continue }
    if score(portions, answer) < least_answer_score { continue }
    lunch = Lunch.checked(dish, portions, answer) else continue
    way_to_win = reach.way_to_win(lunch) else continue
    return Serving { lunch, sweep, way_to_win }
  }
}

fn search(portions: [Portion]) -> List<Cut> {
  match portions {
    [bread, cheese] => line_search.sweep(bread, cheese)
    [bread, cheese, pickle] => ring_search.sweep(bread, cheese, pickle)
    else => panic("a lunch has two foods or three")
  }
}

// A search can wander into the margin and out again, which would look as if it had passed up a fair
// cut. So this keeps only what comes after that.
fn last_approach(portions: [Portion], cuts: [Cut]) -> List<Cut> {
  scores = cuts.map(cut => score(portions, cut))
  last_loss = scores.find_last_where(points => points <= clearly_losing_score) else return cuts
  passed_up =
    scores[..last_loss].find_last_where(points => points >= winning_score) else return cuts
  cuts[passed_up + 1..]
}

fn exactly_halves_bread(portions: [Portion], cut: Cut) -> Bool {
  claim result
    == (portions.size > 0
      and portions[0].food == :bread
      and 2 * portions[0].crumbs.count(crumb => cut.owner(crumb) == :mo) == portions[0].crumbs.size)

  first = portions.first() else return false
  split = first.split(cut)
  split.food == :bread and split.mo == split.bert
}

fn is_worth_watching(portions: [Portion], sweep: [Cut]) -> Bool {
  sweep.size >= shortest_sweep and score(portions, sweep[0]) < winning_score
}
