// The player's tries at one lunch.
import ./cut { Cut, Tool }
import ./lunch { Lunch }
import ./scales { Score, Split, least_fair, leaves_nobody_short, weigh, winning_score }

pub const most_stars = 3

pub type Stars = Int where 0 <= it <= most_stars

pub data Attempt { cut: Cut, splits: List<Split>, score: Score }

// Three foods are much harder to judge than two.
pub table cuts_allowed(tool: Tool) -> Size {
  :knife  => 3
  :cutter => 5
}

// This spells out README.md's figures, so that a slip in the table is caught too.
spec fn promised_tries(lunch: Lunch) -> Int {
  if lunch.answer is :line(_) { 3 } else { 5 }
}

pub type Round { pub readonly lunch: Lunch, pub readonly attempts: List<Attempt> }
  claim @attempts.size <= promised_tries(@lunch)
  claim every attempt in @attempts { attempt.cut.tool() == @lunch.answer.tool() }
  // What's kept for the page to show is the true weighing of each cut.
  claim every attempt in @attempts {
    attempt.score == scales.score(@lunch.portions, attempt.cut)
      and attempt.splits == weigh(@lunch.portions, attempt.cut)
  }
  // A cut's score is that of the food that the page calls least fair.
  claim every attempt in @attempts {
    if least_fair(attempt.splits) is some(named) { attempt.score == named.score() }
  }
  // Nothing comes after a winning cut, so a win can't be lost.
  claim every i in 1..@attempts.size { @attempts[i - 1].score < winning_score }
  // No cut is weighed twice.
  claim every later in 0..@attempts.size {
    every earlier in 0..later { not @attempts[earlier].cut.is_same_as(@attempts[later].cut) }
  }
  // The lunch never changes, and no try is ever altered or given back.
  claim every method {
    identical(@lunch, old @lunch) and @attempts.starts_with(old @attempts)
  }

pub fn Round.new(take lunch: Lunch) -> Round {
  claim result.lunch == lunch and result.attempts.is_empty() and not result.is_over()

  Round { lunch, attempts: [] }
}

pub fn Round.tool(self) -> Tool { @lunch.answer.tool() }

pub fn Round.cuts_left(self) -> Int {
  claim result + @attempts.size == promised_tries(@lunch)

  cuts_allowed(@tool()) - @attempts.size
}

pub fn Round.is_over(self) -> Bool {
  claim result == (@is_won() or @attempts.size == promised_tries(@lunch))

  @is_won() or @cuts_left() == 0
}

pub fn Round.is_won(self) -> Bool {
  claim result == any attempt in @attempts { leaves_nobody_short(@lunch.portions, attempt.cut) }

  @attempts.last() is some(last) and last.score >= winning_score
}

// The index of the try that has already weighed this cut.
pub fn Round.find_attempt(self, cut: Cut) -> Size? {
  claim if result is some(index) {
    index < @attempts.size and @attempts[index].cut.is_same_as(cut)
  } else {
    every attempt in @attempts { not attempt.cut.is_same_as(cut) }
  }

  @attempts.find_where(attempt => attempt.cut.is_same_as(cut))
}

// The same cut twice would only waste a try.
pub fn Round.allows(self, cut: Cut) -> Bool {
  not @is_over() and cut.tool() == @tool() and @find_attempt(cut) is none
}

// Weighs the cut and keeps it. It's refused if the round is over, if it's from the wrong tool, or
// if it's been weighed before.
pub fn Round.make_cut(edit self, cut: Cut) -> Bool {
  spec is_new = every attempt in old @attempts { not attempt.cut.is_same_as(cut) }
  claim result == (not old @is_over() and cut.tool() == old @tool() and is_new)
  claim if result {
    @attempts.size == old @attempts.size + 1 and @attempts.last()?.cut == cut
  } else {
    identical(self, old self)
  }

  claim identical(@lunch, old @lunch)

  if not @allows(cut) { return false }
  splits = weigh(@lunch.portions, cut)
  @attempts.push(Attempt { cut, splits, score: scales.score(@lunch.portions, cut) })
  true
}

// A win earns three stars at the first cut, one at the very last, and two in between.
pub fn Round.stars(self) -> Stars {
  claim (result > 0) == @is_won()
  claim (result == 3) == @was_won_at_try(1)
  claim (result == 2) == any number in 2..promised_tries(@lunch) { @was_won_at_try(number) }
  claim (result == 1) == @was_won_at_try(promised_tries(@lunch))

  if not @is_won() { return 0 }
  if @attempts.size == 1 { 3 } else if @cuts_left() > 0 { 2 } else { 1 }
}

spec fn Round.was_won_at_try(self, number: Int) -> Bool {
  1 <= number <= @attempts.size and leaves_nobody_short(@lunch.portions, @attempts[number - 1].cut)
}

// It never pays to waste a try.
pub proof fn a_later_win_earns_no_more(quick: Round, slow: Round) {
  require quick.tool() == slow.tool()
    and quick.is_won()
    and quick.attempts.size <= slow.attempts.size
  claim quick.stars() >= slow.stars()
}
