// A lunch that's fit to serve. Other files can only get one from `Lunch.checked`, so whatever made
// the food and proposed the answer needs no proof of its own.
import ./cut { Cut }
import ./scales { Portion, leaves_nobody_short, winning_score }

pub type Lunch { pub readonly portions: List<Portion>, pub readonly answer: Cut }
  claim leaves_nobody_short(@portions, @answer)

// Weighs the answer, and returns none unless it wins.
pub fn Lunch.checked(portions: [Portion], answer: Cut) -> Lunch? {
  claim (result is not none) == leaves_nobody_short(portions, answer)
  claim if result is some(lunch) { lunch.portions == portions and lunch.answer == answer }

  if scales.score(portions, answer) < winning_score { return none }
  Lunch { portions, answer }
}
