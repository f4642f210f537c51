// A round, and what the page is showing of it. They're kept together so that a round can't take a
// cut once its answer has been shown.
import ./cut { Cut }
import ./guide { gives_each_446 }
import ./lunch { Lunch }
import ./round { Try, Round }

pub type Phase = rolling | aiming | weighing | sweeping | finished

// `picked` is the index of the try that the page is telling the player about.
pub type Play {
  pub readonly round: Round,
  pub readonly phase: Phase,
  pub readonly picked: Size = 0,
}
  claim @round.tries.is_empty() or @picked < @round.tries.size
  // The player is never left aiming with no cut to make.
  claim if @phase is :rolling | :aiming { not @round.is_over() }
  // The round is never swapped for another, which would give its tries back.
  claim every method {
    identical(@round.lunch, old @round.lunch) and @round.tries.starts_with(old @round.tries)
  }
  // Nor is the guide's use forgotten, which would give its star back.
  claim every method { old @round.guide == :unused or @round.guide != :unused }
  // Once the answer has been shown, there's no way back, and no more cuts or stars.
  claim every method {
    if (old @phase) is :sweeping | :finished {
      @phase is :sweeping | :finished and identical(@round, old @round)
    }
  }

pub fn Play.new(take lunch: Lunch, has_roller: Bool = true) -> Play {
  claim result.round.lunch == lunch and result.round.tries.is_empty()
  claim result.round.guide == :unused
  claim result.phase == if has_roller { :rolling } else { :aiming }

  Play { round: Round(lunch), phase: if has_roller { :rolling } else { :aiming } }
}

pub fn Play.is_answer_shown(self) -> Bool { @phase is :sweeping | :finished }
pub fn Play.can_aim(self) -> Bool { not @is_answer_shown() and not @round.is_over() }
pub fn Play.allows(self, cut: Cut) -> Bool { @phase == :aiming and @round.allows(cut) }
pub fn Play.picked_try(self) -> Try? { @round.tries.get(@picked) }

pub fn Play.make_cut(edit self, cut: Cut) -> Bool {
  claim result == (old @phase == :aiming and (old @round).allows(cut))
  claim if result {
    @phase == :weighing
      and @round.tries.size == old @round.tries.size + 1
      and @round.tries.last()?.cut == cut
      and @picked == old @round.tries.size
  } else {
    identical(self, old self)
  }

  claim @round.guide == old @round.guide
  claim if result and @round.guide == :switched_on { gives_each_446(@round.lunch.bread(), cut) }

  if not @allows(cut) { return false }
  @phase = :weighing
  @picked = @round.tries.size
  @round.make_cut(cut)
}

pub fn Play.switch_guide(edit self, is_on: Bool) {
  claim @picked == old @picked and @phase == old @phase
  claim identical(@round.tries, old @round.tries)
  claim if old @round.guide == :unused and not is_on { @round.guide == :unused }
  claim if old @can_aim() {
    (@round.guide == :switched_on) == is_on
  } else {
    identical(self, old self)
  }

  if @can_aim() { @round.switch_guide(is_on) }
}

// The guide goes off, since it would move the tool away from the cut that's picked.
pub fn Play.look_back(edit self, index: Size) {
  require index < @round.tries.size
  claim @picked == index and @phase == old @phase
  claim identical(@round.tries, old @round.tries) and @round.stars() == old @round.stars()
  claim if @can_aim() { @round.guide != :switched_on } else { identical(@round, old @round) }
  claim (@round.guide == :unused) == (old @round.guide == :unused)

  @switch_guide(false)
  @picked = index
}

// Moves on from the roller, the weighing or the sweep. The other phases wait for the player.
pub fn Play.end_animation(edit self) {
  claim identical(@round, old @round)

  // The answer comes unasked only when the round is over, and otherwise the player gets to aim.
  claim if old @is_answer_shown() or @round.is_over() {
    @is_answer_shown()
  } else {
    @phase == :aiming
  }

  // The sweep is never left out, and it ends at the answer.
  claim (@phase == :finished) == old @is_answer_shown()

  @phase = match @phase {
    :weighing if @round.is_over() => :sweeping
    :rolling | :aiming | :weighing => :aiming
    :sweeping | :finished => :finished
  }
}

// Starting the sweep gives up any tries that are left.
pub fn Play.toggle_sweep(edit self) {
  claim @is_answer_shown() and identical(@round, old @round)
  claim (@phase == :sweeping) != (old @phase == :sweeping)

  @phase = if @phase == :sweeping { :finished } else { :sweeping }
}
