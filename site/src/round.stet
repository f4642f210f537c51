// The player's tries at one lunch.
import ./cut { Cut, Tool }
import ./guide { gives_each_446, nearly_halves }
import ./lunch { Lunch }
import ./scales { Score, Split, least_fair, leaves_nobody_short, weigh, winning_score }

pub const most_stars = 3

pub type Stars = Int where 0 <= it <= most_stars

// A cut that has been weighed. A variable for one is called `tried`, since `try` is a keyword.
pub data Try { cut: Cut, splits: List<Split>, score: Score }

pub fn Try.is_win(self) -> Bool { @score >= winning_score }

pub type Guide = unused | switched_on | switched_off

// Three foods are much harder to judge than two.
pub table tries_allowed(tool: Tool) -> Size {
  :knife  => 3
  :cutter => 5
}

// This spells out README.md's figures, so that a slip in the table is caught too.
spec fn promised_tries(lunch: Lunch) -> Int {
  if lunch.answer is :line(_) { 3 } else { 5 }
}

pub type Round {
  pub readonly lunch: Lunch,
  pub readonly tries: List<Try>,
  pub readonly guide: Guide = :unused,
}
  claim @tries.size <= promised_tries(@lunch)
  claim every tried in @tries { tried.cut.tool() == @lunch.answer.tool() }
  // What's kept for the page to show is the true weighing of each cut.
  claim every tried in @tries {
    tried.score == scales.score(@lunch.portions, tried.cut)
      and tried.splits == weigh(@lunch.portions, tried.cut)
  }
  // A cut's score is that of the food that the page calls least fair.
  claim every tried in @tries {
    if least_fair(tried.splits) is some(named) { tried.score == named.score() }
  }
  // Nothing comes after a winning cut, so a win can't be lost.
  claim every i in 1..@tries.size { @tries[i - 1].score < winning_score }
  // No cut is weighed twice.
  claim every later in 0..@tries.size {
    every earlier in 0..later { not @tries[earlier].cut.is_same_as(@tries[later].cut) }
  }
  // The lunch never changes, and no try is ever altered or given back.
  claim every method {
    identical(@lunch, old @lunch) and @tries.starts_with(old @tries)
  }
  // Whatever is weighed with the guide on leaves neither worker short of bread.
  claim every method {
    if old @guide == :switched_on {
      every i in (old @tries.size)..@tries.size { gives_each_446(@lunch.bread(), @tries[i].cut) }
    }
  }
  // The guide's use is never forgotten.
  claim every method { old @guide == :unused or @guide != :unused }

pub fn Round.new(take lunch: Lunch) -> Round {
  claim result.lunch == lunch and result.tries.is_empty() and not result.is_over()
  claim result.guide == :unused

  Round { lunch, tries: [] }
}

pub fn Round.tool(self) -> Tool { @lunch.answer.tool() }

pub fn Round.tries_left(self) -> Int {
  claim result + @tries.size == promised_tries(@lunch)

  tries_allowed(@tool()) - @tries.size
}

pub fn Round.is_over(self) -> Bool {
  claim result == (@is_won() or @tries.size == promised_tries(@lunch))

  @is_won() or @tries_left() == 0
}

pub fn Round.is_won(self) -> Bool {
  claim result == any tried in @tries { leaves_nobody_short(@lunch.portions, tried.cut) }

  @tries.last() is some(last) and last.is_win()
}

// The index of the try that has already weighed this cut.
pub fn Round.find_try(self, cut: Cut) -> Size? {
  claim if result is some(index) {
    index < @tries.size and @tries[index].cut.is_same_as(cut)
  } else {
    every tried in @tries { not tried.cut.is_same_as(cut) }
  }

  @tries.find_where(tried => tried.cut.is_same_as(cut))
}

// The guide can't halve the bread from every center, so its cuts are checked.
pub fn Round.guide_refuses(self, cut: Cut) -> Bool {
  @guide == :switched_on and not nearly_halves(@lunch.bread(), cut)
}

// The same cut twice would only waste a try.
pub fn Round.allows(self, cut: Cut) -> Bool {
  not @is_over() and cut.tool() == @tool() and @find_try(cut) is none and not @guide_refuses(cut)
}

// Weighs the cut and keeps it. It's refused if the round is over, if it's from the wrong tool, if
// it's been weighed before, or if the guide is on and it doesn't halve the bread.
pub fn Round.make_cut(edit self, cut: Cut) -> Bool {
  spec is_new = every tried in old @tries { not tried.cut.is_same_as(cut) }
  spec suits_guide = old @guide != :switched_on or gives_each_446((old @lunch).bread(), cut)
  claim result == (not old @is_over() and cut.tool() == old @tool() and is_new and suits_guide)
  claim if result {
    @tries.size == old @tries.size + 1 and @tries.last()?.cut == cut
  } else {
    identical(self, old self)
  }

  claim identical(@lunch, old @lunch) and @guide == old @guide

  if not @allows(cut) { return false }
  splits = weigh(@lunch.portions, cut)
  @tries.push(Try { cut, splits, score: scales.score(@lunch.portions, cut) })
  true
}

// This does nothing once the round is over, when it could only take back a star.
pub fn Round.switch_guide(edit self, is_on: Bool) {
  claim identical(@tries, old @tries) and @stars() == old @stars()
  claim if old @is_over() { @guide == old @guide } else { (@guide == :switched_on) == is_on }

  // Nobody pays for a guide that they haven't had.
  claim if old @guide == :unused and not is_on { @guide == :unused }

  if @is_over() or is_on == (@guide == :switched_on) { return }
  @guide = if is_on { :switched_on } else { :switched_off }
}

// A win earns three stars at the first try, one at the very last, and two in between. The guide
// costs one of them, but never the only one.
pub fn Round.stars(self) -> Stars {
  claim (result > 0) == @is_won()
  claim if @guide == :unused {
    (result == 3) == @was_won_at_try(1)
      and (result == 2) == (any number in 2..promised_tries(@lunch) { @was_won_at_try(number) })
      and (result == 1) == @was_won_at_try(promised_tries(@lunch))
  }

  claim if @guide != :unused { result < 3 and (result == 2) == @was_won_at_try(1) }

  if not @is_won() { return 0 }
  unaided = if @tries.size == 1 { 3 } else if @tries_left() > 0 { 2 } else { 1 }
  if @guide == :unused { unaided } else { max(1, unaided - 1) }
}

spec fn Round.was_won_at_try(self, number: Int) -> Bool {
  1 <= number <= @tries.size and leaves_nobody_short(@lunch.portions, @tries[number - 1].cut)
}

// It never pays to waste a try, or to switch on the guide for nothing.
pub proof fn a_later_win_earns_no_more(quick: Round, slow: Round) {
  require quick.tool() == slow.tool()
    and quick.is_won()
    and quick.tries.size <= slow.tries.size
    and (quick.guide == :unused or slow.guide != :unused)
  claim quick.stars() >= slow.stars()
}
