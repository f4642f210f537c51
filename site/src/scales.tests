import ./cut { Tool }

const down_the_middle = Tool.knife.resting_cut()

fn heaps(food: Food, left: Size, right: Size) -> Portion {
  crumbs = List.filled(left, Point { x: 10, y: 10 }) + List.filled(right, Point { x: 8000, y: 10 })
  Portion { food, crumbs }
}

test "each food is weighed by itself" {
  expect weigh([heaps(:bread, 3, 5), heaps(:cheese, 2, 0)], down_the_middle)
    == [Split { food: :bread, mo: 3, bert: 5 }, Split { food: :cheese, mo: 2, bert: 0 }]
}

test "the worst food is the worst by proportion, and not by crumbs" {
  portions = [heaps(:bread, 450, 550), heaps(:cheese, 7, 3), heaps(:pickle, 5, 5)]
  expect score(portions, down_the_middle) == 60
}

test "extra bread doesn't make up for missing cheese" {
  expect score([heaps(:bread, 10, 0), heaps(:cheese, 0, 10)], down_the_middle) == 0
}

test "the edge of the margin wins, and one crumb past it doesn't" {
  expect score([heaps(:bread, 460, 540)], down_the_middle) == winning_score
  expect score([heaps(:bread, 541, 459)], down_the_middle) == winning_score - 1
}

test "an exact tie goes by the food, whatever order they were weighed in" {
  portions = [heaps(:pickle, 1, 2), heaps(:bread, 6, 3), heaps(:cheese, 2, 4)]
  expect least_fair(weigh(portions, down_the_middle))?.food == :bread
}

test "a food with no crumbs doesn't hide one that's unevenly divided" {
  portions = [heaps(:bread, 0, 0), heaps(:cheese, 299, 301)]
  expect least_fair(weigh(portions, down_the_middle))?.food == :cheese
}
