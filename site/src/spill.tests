test "every dish has its whole number of crumbs, each in a place of its own" (
  dish: Dish,
  seed: u32,
) {
  var rng = random.new(seed)
  portions = flatten(dish, edit rng)
  var expected: List<(Food, Int)> = [(:bread, 900), (:cheese, 600)]
  if dish.number() > 4 { expected.push((:pickle, 300)) }
  expect portions.map(portion => (portion.food, portion.crumbs.size)) == expected

  crumbs = portions.flat_map(portion => portion.crumbs)
  expect Set.of(crumbs).size == crumbs.size
}

test "some of the cheese lands on the bread" {
  dish = each(Dish.all)
  var rng = random.new(dish.number())
  portions = flatten(dish, edit rng)
  on_bread = portions[1].crumbs.count(cheese => {
    portions[0].crumbs.any(bread => bread.squared_distance(cheese) < 100 * 100)
  })

  expect on_bread > 20
}
