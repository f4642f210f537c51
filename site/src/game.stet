// The lunch that's on the road, and what's happening to it.
import router
import ./aim { Grip }
import ./kitchen
import ./menu { Dish }
import ./order { Order, seed_count }
import ./round { Round }
import ./vector { Vector }

// The pointer that pressed last has the tool.
type Hold { pointer: Int, grip: Grip }

pub var order = linked_order() else fresh_order(:toast)
pub var round = Round(kitchen.serve(@order.dish, @order.seed).lunch)
pub var cut = @round.tool().resting_cut()
var hold: Hold? = none

fn fresh_order(dish: Dish) -> Order { Order { dish, seed: Random.below(seed_count) } }

fn linked_order() -> Order? {
  Order.read(try router.query("lunch"), try router.query("seed"))
}

pub fn serve(dish: Dish) {
  // Once the player moves on from a linked lunch, a reload shouldn't bring it back.
  if linked_order() is not none { router.replace("/") }
  @order = fresh_order(dish)
  @round = Round(kitchen.serve(@order.dish, @order.seed).lunch)
  @cut = dish.tool().resting_cut()
  @hold = none
}

pub fn take_hold(pointer: Int, grip: Grip) { @hold = Hold { pointer, grip } }

pub fn drag(pointer: Int, spot: Vector) {
  if @hold is some(hold) and hold.pointer == pointer { @cut = aim.dragged(@cut, hold.grip, spot) }
}

pub fn let_go(pointer: Int) {
  if @hold?.pointer == pointer { @hold = none }
}

pub fn adjust(setting: Int) { @cut = aim.with_setting(@cut, setting) }
