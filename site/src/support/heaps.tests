// Hand-made lunches, whose crumbs lie in heaps that are easy to weigh by hand.
import ../cut { Across, Cut, Line, Point, Radius, Ring }
import ../lunch { Lunch }
import ../menu { Dish }
import ../scales { Food, Portion }

// Two heaps along the top of the road. Unless `at` says where, the resting knife parts them.
pub fn heaped(food: Food, left: Size, right: Size, at: (Across, Across) = (10, 8000)) -> Portion {
  crumbs = List.filled(left, Point { x: at.0, y: 0 }) + List.filled(right, Point { x: at.1, y: 0 })
  Portion { food, crumbs }
}

pub fn upright(x: Across) -> Cut { :line(Line { pivot: Point { x, y: 0 }, dx: 0, dy: 1 }) }
pub fn corner_ring(radius: Radius) -> Cut { :ring(Ring { center: Point { x: 0, y: 0 }, radius }) }

pub data HeapedLunch { dish: Dish, portions: List<Portion>, fair: Cut }

pub fn HeapedLunch.checked(self) -> Lunch {
  Lunch.checked(@dish, @portions, @fair) else panic("the fair cut was refused")
}

const bread = heaped(:bread, 450, 450, at: (1000, 3000))
const cheese = heaped(:cheese, 300, 300, at: (2000, 4000))
const pickle = heaped(:pickle, 150, 150, at: (2200, 5000))

pub const heaped_toast = HeapedLunch {
  dish: :toast,
  portions: [bread, cheese],
  fair: upright(2500),
}

pub const heaped_pickled = HeapedLunch {
  dish: :pickled,
  portions: [bread, cheese, pickle],
  fair: corner_ring(2500),
}

// Each of these halves one food of `heaped_toast`, and misses the other.
pub const halves_heaped_bread = upright(1500)
pub const halves_heaped_cheese = upright(3500)
