// The lunch that's on the road, and what's happening to it.
import router
import ./aim { Grip }
import ./kitchen
import ./menu { Dish }
import ./order { Order, seed_count }
import ./round { Round }
import ./vector { Vector }

pub type Phase = aiming | weighing | finished

// The pointer that pressed last has the tool.
type Hold { pointer: Int, grip: Grip }

pub var order = linked_order() else fresh_order(:toast)
pub var round = Round(kitchen.serve(@order.dish, @order.seed).lunch)
pub var cut = @round.tool().resting_cut()
pub var phase = Phase.aiming

// How much of a timed phase has passed, from 0 to 1.
pub var progress = 0.0
var hold: Hold? = none

pub live is_done = @phase == :finished

// A win moves on to the next dish, if there is one.
pub live next_dish = if @round.is_won() { @order.dish.next() else @order.dish } else { @order.dish }

live phase_seconds: F64? = match @phase {
  :weighing => 1.4
  :aiming | :finished => none
}

live next_phase: Phase = match @phase {
  :weighing if @round.is_over() => :finished
  else => :aiming
}

task run_phase {
  restart on @phase, @order

  seconds = @phase_seconds else return
  var last_frame = await Window.next_frame()
  while @progress < 1.0 {
    now = await Window.next_frame()

    // A hidden tab gets no frames, so a long gap counts as a short one.
    @progress = min(1.0, @progress + min(now - last_frame, 250.0) / 1000.0 / seconds)
    last_frame = now
  }

  enter(@next_phase)
}

fn enter(next: Phase) {
  @phase = next
  @progress = 0.0
  @hold = none
}

fn fresh_order(dish: Dish) -> Order { Order { dish, seed: Random.below(seed_count) } }

fn linked_order() -> Order? {
  Order.read(try router.query("lunch"), try router.query("seed"))
}

pub fn serve(dish: Dish) {
  // Once the player moves on from a linked lunch, a reload shouldn't bring it back.
  if linked_order() is not none { router.replace("/") }
  @order = fresh_order(dish)
  @round = Round(kitchen.serve(@order.dish, @order.seed).lunch)
  @cut = dish.tool().resting_cut()
  enter(:aiming)
}

pub fn take_hold(pointer: Int, grip: Grip) {
  if @phase == :aiming { @hold = Hold { pointer, grip } }
}

pub fn drag(pointer: Int, spot: Vector) {
  if @hold is some(hold) and hold.pointer == pointer { @cut = aim.dragged(@cut, hold.grip, spot) }
}

pub fn let_go(pointer: Int) {
  if @hold?.pointer == pointer { @hold = none }
}

pub fn adjust(setting: Int) {
  if @phase == :aiming { @cut = aim.with_setting(@cut, setting) }
}

// The same cut twice would only waste a try.
pub live can_cut = @phase == :aiming and @round.attempts.last()?.cut != @cut

pub fn make_cut() {
  if @can_cut and @round.make_cut(@cut) { enter(:weighing) }
}
