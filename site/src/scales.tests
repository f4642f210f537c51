import ./cut { Tool }
import ./support/heaps { heaped }

const down_the_middle = Tool.knife.resting_cut()

test "each food is weighed by itself" {
  expect weigh([heaped(:bread, 3, 5), heaped(:cheese, 2, 0)], down_the_middle)
    == [Split { food: :bread, mo: 3, bert: 5 }, Split { food: :cheese, mo: 2, bert: 0 }]
}

test "the worst food is the worst by proportion, and not by crumbs" {
  portions = [heaped(:bread, 450, 550), heaped(:cheese, 7, 3), heaped(:pickle, 5, 5)]
  expect score(portions, down_the_middle) == 60
}

test "extra bread doesn't make up for missing cheese" {
  expect score([heaped(:bread, 10, 0), heaped(:cheese, 0, 10)], down_the_middle) == 0
}

test "the edge of the margin wins, and one crumb past it doesn't" {
  expect score([heaped(:bread, 460, 540)], down_the_middle) == winning_score
  expect score([heaped(:bread, 541, 459)], down_the_middle) == winning_score - 1
}

test "an exact tie goes by the food, whatever order they were weighed in" {
  portions = [heaped(:pickle, 1, 2), heaped(:bread, 6, 3), heaped(:cheese, 2, 4)]
  expect least_fair(weigh(portions, down_the_middle))?.food == :bread
}

test "a food with no crumbs doesn't hide one that's unevenly divided" {
  portions = [heaped(:bread, 0, 0), heaped(:cheese, 299, 301)]
  expect least_fair(weigh(portions, down_the_middle))?.food == :cheese
}
