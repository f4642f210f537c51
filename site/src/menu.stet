// The lunches, from the easiest to the hardest.
import ./cut { Tool }
import ./scales { Food }

// The last three columns say how many patches of each food the roller leaves.
pub table Dish | title: Str              | bread: Size | cheese: Size | pickle: Size {
  toast        | "Cheese on toast"       | 1           | 1            | 0
  sandwich     | "Cheese sandwich"       | 2           | 2            | 0
  decker       | "Triple decker"         | 3           | 3            | 0
  platter      | "Party platter"         | 6           | 5            | 0
  pickled      | "Cheese and pickle"     | 1           | 1            | 1
  ploughmans   | "Ploughman's"           | 2           | 2            | 1
  club         | "Club sandwich"         | 3           | 2            | 2
  special      | "The foreman's special" | 4           | 4            | 3
}

pub fn Dish.number(self) -> Int { Int(self) + 1 }
pub fn Dish.next(self) -> Dish? { Dish.all.get(Int(self) + 1) }

// A line can always halve two foods, but seldom three.
pub fn Dish.tool(self) -> Tool {
  if @pickle == 0 { :knife } else { :cutter }
}

pub fn Dish.patches_of(self, food: Food) -> Size {
  match food {
    :bread => @bread
    :cheese => @cheese
    :pickle => @pickle
  }
}

// These are even, so that a perfect cut isn't ruled out.
pub table crumbs_in(food: Food) -> Size {
  :bread  => 900
  :cheese => 600
  :pickle => 300
}
