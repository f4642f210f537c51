import ./cut { Tool }
import ./helpers { counted_for_mo, heaped }
import ./kitchen
import ./menu { Dish }

fn bread_of(dish: Dish, seed: Int) -> Portion { kitchen.serve(dish, seed).lunch.bread() }
fn knife_turned_to(degrees: Int) -> Cut { aim.with_setting(Tool.knife.resting_cut(), degrees) }

test "the guided knife halves the bread at every angle, and wins at one" {
  set_time_limit(120s)
  lunch = kitchen.serve(each(Dish.all[..4]), each(0..12)).lunch
  var best = 0
  for degrees in 0..360 {
    cut = fitted(lunch.bread(), knife_turned_to(degrees))
    expect aim.setting(cut) == degrees and 446 <= counted_for_mo(lunch.bread(), cut) <= 454
    best = max(best, scales.score(lunch.portions, cut))
  }

  expect best >= 92
}

test "a knife that lies along a row of crumbs is tilted to part them" {
  (seed, degrees) = each((24, 180), (947, 0), (2749, 90), (3386, 60))
  bread = bread_of(:toast, seed)
  expect not halves(bread, halving_line(bread.crumbs.map(crumb => Vector.of(crumb)), F64(degrees)))
  cut = fitted(bread, knife_turned_to(degrees))
  expect aim.setting(cut) == degrees and 446 <= counted_for_mo(bread, cut) <= 454
}

test "the guided ring halves the bread all over the road, unless even the widest is too small" {
  set_time_limit(120s)
  bread = bread_of(each(Dish.all[4..]), each(0..3))
  for x in 0..=8800 by 400 {
    for y in 0..=6600 by 600 {
      widest = ring_at(Point { x, y }, 3600)
      cut = fitted(bread, ring_at(Point { x, y }, 1500))
      if counted_for_mo(bread, widest) < 446 {
        expect cut == widest
      } else {
        expect cut.center() == Point { x, y } and 446 <= counted_for_mo(bread, cut) <= 454
      }
    }
  }
}

test "the smallest ring is shown where even that holds too much" {
  center = Point { x: 1000, y: 0 }
  expect fitted(heaped(:bread, 450, 900, 1100), ring_at(center, 1500)) == ring_at(center, 500)
}

fn is_halved_if_mo_gets(share: Size) -> Bool {
  crumbs = List.filled_by(900, i => Point { x: if i < share { 0 } else { 200 }, y: 0 })
  halves(Portion { food: :bread, crumbs }, helpers.upright(100))
}

test is_halved_if_mo_gets {
  445 => false
  446 => true
  454 => true
  455 => false
}
