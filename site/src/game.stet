// The lunch that's on the road, and what the player can do with it.
import ./animation
import ./cut { Cut }
import ./drag
import ./guide
import ./kitchen
import ./link
import ./menu { Dish }
import ./order { Order, seed_count }
import ./play { Play }
import ./saved_stars
import ./way_round { as_shown }

pub var order = link.linked_order() else fresh_order(saved_stars.record.first_unwon() else :toast)
pub var serving = kitchen.serve(@order.dish, @order.seed)
var play = Play(@serving.lunch, has_roller: likes_motion())
pub live round = @play.round
pub live phase = @play.phase
pub live picked = @play.picked
pub live picked_try = @play.picked_try()
pub var cut = @round.tool().resting_cut()

// This is true from a cut until the player next reaches for the tool.
var has_just_cut = false

pub live can_aim = @play.can_aim()
pub live can_cut = @play.allows(@cut)
pub live is_guided = @round.guide == :switched_on
pub live is_answer_shown = @play.is_answer_shown()
pub live shown_sweep = as_shown(@serving, @play)

// The try that a cut here would repeat. Saying so straight after a cut would read as its refusal.
pub live repeated = if @has_just_cut { none } else { @round.find_try(@cut) }

// A win moves on to the next dish, if there is one.
pub live next_dish = if @round.is_won() { @order.dish.next() else @order.dish } else { @order.dish }

fn likes_motion() -> Bool { not Window.matches_media("(prefers-reduced-motion: reduce)") }
fn fresh_order(dish: Dish) -> Order { Order { dish, seed: Random.below(seed_count) } }

pub fn serve(dish: Dish) {
  link.forget()
  @order = fresh_order(dish)
  @serving = kitchen.serve(@order.dish, @order.seed)
  @play = Play(@serving.lunch, has_roller: likes_motion())
  @cut = dish.tool().resting_cut()
  begin_phase()
}

// A player with a try left never has to wait for the roller or the scales.
pub fn reach_for_tool() {
  @has_just_cut = false
  if @can_aim and @phase != :aiming { end_animation() }
}

// This does nothing once the player can't aim. While the guide is on, it has the last word.
pub fn move_tool(wanted: Cut) {
  if not @can_aim { return }
  reach_for_tool()
  @cut = if @is_guided { guide.fitted(@round.lunch.bread(), wanted) } else { wanted }
}

pub fn switch_guide(is_on: Bool) {
  @play.switch_guide(is_on)
  drag.end()
  move_tool(@cut)
}

pub fn look_back(index: Size) {
  @play.look_back(index)
  drag.end()
  move_tool(@round.tries[index].cut)
}

pub fn make_cut() {
  @has_just_cut = @play.make_cut(@cut)
  if not @has_just_cut { return }
  begin_phase()
  if @round.is_won() { saved_stars.award(@round) }
}

pub fn toggle_sweep() {
  @play.toggle_sweep()
  begin_phase()
}

fn end_animation() {
  @play.end_animation()
  begin_phase()
}

fn begin_phase() {
  animation.rewind()
  drag.end()
}

task run_phase {
  restart on @phase, @order

  seconds = animation.seconds_for(@phase, @round.is_over()) else return
  await animation.run(seconds)
  end_animation()
}
