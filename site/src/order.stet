// A dish and a seed, which are all that it takes to make the same lunch again.
import ./menu { Dish }

pub const seed_count = 1_000_000

pub data Order { dish: Dish, seed: Int }

pub fn Order.query(self) -> Text { "?lunch={@dish.name}&seed={@seed}" }

// Reads the two parts of a link, which anyone may have edited.
pub fn Order.read(lunch: Str, seed: Str) -> Order? {
  Order { dish: try Dish.from_name(lunch), seed: try seed.to_int() }
}
