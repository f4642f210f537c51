// The lunch that's on the road, and what the player can do with it.
import ./animation
import ./cut { Cut }
import ./drag
import ./guide
import ./kitchen { Serving }
import ./link
import ./menu { Dish }
import ./order { Order, seed_count }
import ./play { Play }
import ./saved_stars
import ./way_round { as_shown }

// All that's replaced when another lunch is served. `cut` is where the tool lies.
type Sitting { order: Order, serving: Serving, play: Play, cut: Cut }

var sitting = set_up(first_order())

// This is true from a cut until the player next reaches for the tool.
var has_just_cut = false

pub live order = @sitting.order
pub live cut = @sitting.cut
live serving = @sitting.serving
live play = @sitting.play
pub live round = @play.round
pub live phase = @play.phase
pub live picked = @play.picked
pub live picked_try = @play.picked_try()
pub live can_aim = @play.can_aim()
pub live can_cut = @play.allows(@cut)
pub live is_guided = @round.guide == :switched_on
pub live is_answer_shown = @play.is_answer_shown()
pub live shown_sweep = as_shown(@serving, @play)

// The try that a cut here would repeat. Saying so straight after a cut would read as its refusal.
pub live repeated = if @has_just_cut { none } else { @round.find_try(@cut) }

// A win moves on to the next dish, if there is one.
pub live next_dish = if @round.is_won() { @order.dish.next() else @order.dish } else { @order.dish }

fn set_up(order: Order) -> Sitting {
  served = kitchen.serve(order.dish, order.seed)
  likes_motion = not Window.matches_media("(prefers-reduced-motion: reduce)")
  Sitting {
    order,
    serving: served,
    play: Play(served.lunch, has_roller: likes_motion),
    cut: order.dish.tool().resting_cut(),
  }
}

fn first_order() -> Order {
  link.linked_order() else fresh_order(saved_stars.record.first_unwon() else :toast)
}

fn fresh_order(dish: Dish) -> Order { Order { dish, seed: Random.below(seed_count) } }

pub fn serve(dish: Dish) {
  link.forget()
  @sitting = set_up(fresh_order(dish))
  begin_phase()
}

// A player with a try left never has to wait for the roller or the scales.
pub fn reach_for_tool() {
  @has_just_cut = false
  if @can_aim and @phase != :aiming { end_animation() }
}

// This does nothing once the player can't aim. While the guide is on, it has the last word.
pub fn move_tool(wanted: Cut) {
  if not @can_aim { return }
  reach_for_tool()
  @sitting.cut = if @is_guided { guide.fitted(@round.lunch.bread(), wanted) } else { wanted }
}

pub fn switch_guide(is_on: Bool) {
  @sitting.play.switch_guide(is_on)
  drag.end()
  move_tool(@cut)
}

pub fn look_back(index: Size) {
  @sitting.play.look_back(index)
  drag.end()
  move_tool(@round.tries[index].cut)
}

pub fn make_cut() {
  @has_just_cut = @sitting.play.make_cut(@cut)
  if not @has_just_cut { return }
  begin_phase()
  if @round.is_won() { saved_stars.award(@round) }
}

pub fn toggle_sweep() {
  @sitting.play.toggle_sweep()
  begin_phase()
}

fn end_animation() {
  @sitting.play.end_animation()
  begin_phase()
}

fn begin_phase() {
  animation.rewind()
  drag.end()
}

task run_phase {
  restart on @phase, @order

  seconds = animation.seconds_for(@phase, @round.is_over()) else return
  await animation.run(seconds)
  end_animation()
}
