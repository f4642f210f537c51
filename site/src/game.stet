// The lunch that's on the road, and what's happening to it.
import ./aim { Grip, Nudge }
import ./cut { Cut }
import ./guide
import ./kitchen
import ./link
import ./menu { Dish }
import ./order { Order, seed_count }
import ./play { Play }
import ./saved_stars
import ./vector { Vector }
import ./way_round { as_shown }

// The pointer that pressed last has the tool.
type Hold { pointer: Int, grip: Grip }

pub var order = link.linked_order() else fresh_order(saved_stars.record.first_unwon() else :toast)
pub var serving = kitchen.serve(@order.dish, @order.seed)
var play = Play(@serving.lunch, has_roller: likes_motion())
pub live round = @play.round
pub live phase = @play.phase
pub live picked = @play.picked
pub live picked_try = @play.picked_try()
pub var cut = @round.tool().resting_cut()

// How much of a timed phase has passed, from 0 to 1.
pub var progress = 0.0
var hold: Hold? = none

// This is true from a cut until the player's next move or press.
var has_just_cut = false

// Once the answer is on show, no more cuts can be made.
pub live is_answer_shown = @play.is_answer_shown()

pub live shown_sweep = as_shown(@serving, @play)

// A win moves on to the next dish, if there is one.
pub live next_dish = if @round.is_won() { @order.dish.next() else @order.dish } else { @order.dish }

live phase_seconds: F64? = match @phase {
  :rolling => 2.4
  :weighing => if @round.is_over() { 2.6 } else { 1.1 }
  :sweeping => 5.0
  :aiming | :finished => none
}

task run_phase {
  restart on @phase, @order

  seconds = @phase_seconds else return
  var last_frame = await Window.next_frame()
  while @progress < 1.0 {
    now = await Window.next_frame()

    // A hidden tab gets no frames, so a long gap counts as a short one.
    @progress = min(1.0, @progress + min(now - last_frame, 250.0) / 1000.0 / seconds)
    last_frame = now
  }

  end_animation()
}

fn likes_motion() -> Bool { not Window.matches_media("(prefers-reduced-motion: reduce)") }

fn end_animation() {
  @play.end_animation()
  begin_phase()
}

fn begin_phase() {
  @progress = 0.0
  @hold = none
}

fn fresh_order(dish: Dish) -> Order { Order { dish, seed: Random.below(seed_count) } }

pub fn serve(dish: Dish) {
  link.forget()
  @order = fresh_order(dish)
  @serving = kitchen.serve(@order.dish, @order.seed)
  @play = Play(@serving.lunch, has_roller: likes_motion())
  @cut = dish.tool().resting_cut()
  begin_phase()
}

pub live can_aim = @play.can_aim()

// A player with a try left never has to wait for the roller or the scales. Returns false if they
// have none.
fn start_aiming() -> Bool {
  @has_just_cut = false
  if @can_aim and @phase != :aiming { end_animation() }
  @can_aim
}

pub live is_guided = @round.guide == :switched_on

fn move_tool(wanted: Cut) {
  @cut = if @is_guided { guide.fitted(@round.lunch.bread(), wanted) } else { wanted }
}

pub fn switch_guide(is_on: Bool) {
  if not start_aiming() { return }
  @play.switch_guide(is_on)
  @hold = none
  move_tool(@cut)
}

pub fn take_hold(pointer: Int, grip: Grip) {
  if start_aiming() { @hold = Hold { pointer, grip } }
}

pub fn drag(pointer: Int, spot: Vector) {
  if @hold is some(hold) and hold.pointer == pointer {
    move_tool(aim.dragged(@cut, hold.grip, spot))
  }
}

pub fn let_go(pointer: Int) {
  if @hold?.pointer == pointer { @hold = none }
}

pub fn nudge(way: Nudge) {
  if start_aiming() { move_tool(aim.nudged(@cut, way)) }
}

pub fn adjust(setting: Int) {
  if start_aiming() { move_tool(aim.with_setting(@cut, setting)) }
}

pub fn look_back(index: Size) {
  @play.look_back(index)
  @hold = none
  if start_aiming() { @cut = @round.tries[index].cut }
}

pub live can_cut = @play.allows(@cut)

// The try that a cut here would repeat. Saying so straight after a cut would read as its refusal.
pub live repeated = if @has_just_cut { none } else { @round.find_try(@cut) }

pub fn make_cut() {
  @has_just_cut = @play.make_cut(@cut)
  if not @has_just_cut { return }
  begin_phase()
  if @round.is_won() { saved_stars.award(@round) }
}

pub fn toggle_sweep() {
  @play.toggle_sweep()
  begin_phase()
}
