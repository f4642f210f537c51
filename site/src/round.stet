// The player's tries at one lunch.
import ./cut { Cut, Tool }
import ./guide { gives_each_446, halves }
import ./lunch { Lunch }
import ./scales { Score, Split, least_fair, leaves_nobody_short, weigh, winning_score }

pub const most_stars = 3

pub type Stars = Int where 0 <= it <= most_stars

pub data Attempt { cut: Cut, splits: List<Split>, score: Score }

pub type Guide = unused | switched_on | switched_off

// Three foods are much harder to judge than two.
pub table cuts_allowed(tool: Tool) -> Size {
  :knife  => 3
  :cutter => 5
}

// This spells out README.md's figures, so that a slip in the table is caught too.
spec fn promised_tries(lunch: Lunch) -> Int {
  if lunch.answer is :line(_) { 3 } else { 5 }
}

pub type Round {
  pub readonly lunch: Lunch,
  pub readonly attempts: List<Attempt>,
  pub readonly guide: Guide = :unused,
}
  claim @attempts.size <= promised_tries(@lunch)
  claim every attempt in @attempts { attempt.cut.tool() == @lunch.answer.tool() }
  // What's kept for the page to show is the true weighing of each cut.
  claim every attempt in @attempts {
    attempt.score == scales.score(@lunch.portions, attempt.cut)
      and attempt.splits == weigh(@lunch.portions, attempt.cut)
  }
  // A cut's score is that of the food that the page calls least fair.
  claim every attempt in @attempts {
    if least_fair(attempt.splits) is some(named) { attempt.score == named.score() }
  }
  // Nothing comes after a winning cut, so a win can't be lost.
  claim every i in 1..@attempts.size { @attempts[i - 1].score < winning_score }
  // No cut is weighed twice.
  claim every later in 0..@attempts.size {
    every earlier in 0..later { not @attempts[earlier].cut.is_same_as(@attempts[later].cut) }
  }
  // The lunch never changes, and no try is ever altered or given back.
  claim every method {
    identical(@lunch, old @lunch) and @attempts.starts_with(old @attempts)
  }
  // Whatever is weighed with the guide on leaves neither worker short of bread.
  claim every method {
    if old @guide == :switched_on {
      every i in (old @attempts.size)..@attempts.size {
        gives_each_446(@lunch.bread(), @attempts[i].cut)
      }
    }
  }
  // The guide's use is never forgotten.
  claim every method { old @guide == :unused or @guide != :unused }

pub fn Round.new(take lunch: Lunch) -> Round {
  claim result.lunch == lunch and result.attempts.is_empty() and not result.is_over()
  claim result.guide == :unused

  Round { lunch, attempts: [] }
}

pub fn Round.tool(self) -> Tool { @lunch.answer.tool() }

pub fn Round.cuts_left(self) -> Int {
  claim result + @attempts.size == promised_tries(@lunch)

  cuts_allowed(@tool()) - @attempts.size
}

pub fn Round.is_over(self) -> Bool {
  claim result == (@is_won() or @attempts.size == promised_tries(@lunch))

  @is_won() or @cuts_left() == 0
}

pub fn Round.is_won(self) -> Bool {
  claim result == any attempt in @attempts { leaves_nobody_short(@lunch.portions, attempt.cut) }

  @attempts.last() is some(last) and last.score >= winning_score
}

// The index of the try that has already weighed this cut.
pub fn Round.find_attempt(self, cut: Cut) -> Size? {
  claim if result is some(index) {
    index < @attempts.size and @attempts[index].cut.is_same_as(cut)
  } else {
    every attempt in @attempts { not attempt.cut.is_same_as(cut) }
  }

  @attempts.find_where(attempt => attempt.cut.is_same_as(cut))
}

// The guide can't halve the bread from every center, so its cuts are checked.
pub fn Round.guide_refuses(self, cut: Cut) -> Bool {
  @guide == :switched_on and not halves(@lunch.bread(), cut)
}

// The same cut twice would only waste a try.
pub fn Round.allows(self, cut: Cut) -> Bool {
  not @is_over()
    and cut.tool() == @tool()
    and @find_attempt(cut) is none
    and not @guide_refuses(cut)
}

// Weighs the cut and keeps it. It's refused if the round is over, if it's from the wrong tool, if
// it's been weighed before, or if the guide is on and it doesn't halve the bread.
pub fn Round.make_cut(edit self, cut: Cut) -> Bool {
  spec is_new = every attempt in old @attempts { not attempt.cut.is_same_as(cut) }
  spec suits_guide = old @guide != :switched_on or gives_each_446((old @lunch).bread(), cut)
  claim result == (not old @is_over() and cut.tool() == old @tool() and is_new and suits_guide)
  claim if result {
    @attempts.size == old @attempts.size + 1 and @attempts.last()?.cut == cut
  } else {
    identical(self, old self)
  }

  claim identical(@lunch, old @lunch) and @guide == old @guide

  if not @allows(cut) { return false }
  splits = weigh(@lunch.portions, cut)
  @attempts.push(Attempt { cut, splits, score: scales.score(@lunch.portions, cut) })
  true
}

// This does nothing once the round is over, when it could only take back a star.
pub fn Round.switch_guide(edit self, is_on: Bool) {
  claim identical(@attempts, old @attempts) and @stars() == old @stars()
  claim if old @is_over() { @guide == old @guide } else { (@guide == :switched_on) == is_on }

  // Nobody pays for a guide that they haven't had.
  claim if old @guide == :unused and not is_on { @guide == :unused }

  if @is_over() or is_on == (@guide == :switched_on) { return }
  @guide = if is_on { :switched_on } else { :switched_off }
}

// A win earns three stars at the first cut, one at the very last, and two in between. The guide
// costs one of them, but never the only one.
pub fn Round.stars(self) -> Stars {
  claim (result > 0) == @is_won()
  claim if @guide == :unused {
    (result == 3) == @was_won_at_try(1)
      and (result == 2) == (any number in 2..promised_tries(@lunch) { @was_won_at_try(number) })
      and (result == 1) == @was_won_at_try(promised_tries(@lunch))
  }

  claim if @guide != :unused { result < 3 and (result == 2) == @was_won_at_try(1) }

  if not @is_won() { return 0 }
  unaided = if @attempts.size == 1 { 3 } else if @cuts_left() > 0 { 2 } else { 1 }
  if @guide == :unused { unaided } else { max(1, unaided - 1) }
}

spec fn Round.was_won_at_try(self, number: Int) -> Bool {
  1 <= number <= @attempts.size and leaves_nobody_short(@lunch.portions, @attempts[number - 1].cut)
}

// It never pays to waste a try, or to switch on the guide for nothing.
pub proof fn a_later_win_earns_no_more(quick: Round, slow: Round) {
  require quick.tool() == slow.tool()
    and quick.is_won()
    and quick.attempts.size <= slow.attempts.size
    and (quick.guide == :unused or slow.guide != :unused)
  claim quick.stars() >= slow.stars()
}
