// The lunch that's on the road, and what's happening to it.
import ./kitchen
import ./menu { Dish }
import ./round { Round }

// These two are all that it takes to make the same lunch again.
pub data Order { dish: Dish, seed: Int }

pub var order = fresh_order(:toast)
pub var round = Round(kitchen.serve(@order.dish, @order.seed).lunch)

fn fresh_order(dish: Dish) -> Order { Order { dish, seed: Random.below(1_000_000) } }

pub fn serve(dish: Dish) {
  @order = fresh_order(dish)
  @round = Round(kitchen.serve(@order.dish, @order.seed).lunch)
}
