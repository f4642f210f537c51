import test_tabs { css, open_tab, wait }
import ./cut { Tool }
import ./kitchen
import ./menu { Dish }
import ./support/driving { cut_at, drag_on_road, open_link, press_each }
import ./support/heaps { heaped, upright }
import ./support/reading { shown_scores, shown_shares, stars_kept, stars_won, tries_used }
import ./support/recount { counted_for_mo }
import ./support/served { pickled_14, sandwich_1, toast_9 }

fn bread_of(dish: Dish, seed: Int) -> Portion { kitchen.serve(dish, seed).lunch.bread() }
fn knife_turned_to(degrees: Int) -> Cut { aim.with_setting(Tool.knife.resting_cut(), degrees) }

test "the guided knife halves the bread at every angle, and wins at one" {
  set_time_limit(120s)
  lunch = kitchen.serve(each(Dish.all[..4]), each(0..12)).lunch
  var best = 0
  for degrees in 0..360 {
    cut = fitted(lunch.bread(), knife_turned_to(degrees))
    expect aim.setting(cut) == degrees and 446 <= counted_for_mo(lunch.bread(), cut) <= 454
    best = max(best, scales.score(lunch.portions, cut))
  }

  expect best >= 92
}

test "a knife that lies along a row of crumbs is tilted to part them" {
  (seed, degrees) = each((24, 180), (947, 0), (2749, 90), (3386, 60))
  bread = bread_of(:toast, seed)
  expect not nearly_halves(
    bread,
    halving_line(bread.crumbs.map(crumb => Vector.of(crumb)), F64(degrees)),
  )
  cut = fitted(bread, knife_turned_to(degrees))
  expect aim.setting(cut) == degrees and 446 <= counted_for_mo(bread, cut) <= 454
}

test "the guided ring halves the bread all over the road, unless even the widest is too small" {
  set_time_limit(120s)
  bread = bread_of(each(Dish.all[4..]), each(0..3))
  for x in 0..=8800 by 400 {
    for y in 0..=6600 by 600 {
      widest = ring_at(Point { x, y }, 3600)
      cut = fitted(bread, ring_at(Point { x, y }, 1500))
      if counted_for_mo(bread, widest) < 446 {
        expect cut == widest
      } else {
        expect cut.center() == Point { x, y } and 446 <= counted_for_mo(bread, cut) <= 454
      }
    }
  }
}

test "the smallest ring is shown where even that holds too much" {
  center = Point { x: 1000, y: 0 }
  expect fitted(heaped(:bread, 450, 450, at: (900, 1100)), ring_at(center, 1500))
    == ring_at(center, 500)
}

fn is_nearly_halved_if_mo_gets(share: Size) -> Bool {
  nearly_halves(heaped(:bread, share, 900 - share, at: (0, 200)), upright(100))
}

test is_nearly_halved_if_mo_gets {
  445 => false
  446 => true
  454 => true
  455 => false
}

fn number_in(text: Str) -> Int { text.to_int() else panic("not a number") }

test "a first win earns two stars with the guide, even if it's been switched off" with test_tabs {
  tab = open_link(toast_9)
  expect not tab.is_checked("Bread guide") and tab.is_visible("Costs a star")
  tab.click("Bread guide")
  tab.type("Angle", "33")
  if each(false, true) { tab.click("Bread guide") }
  tab.click("Cut and weigh")
  expect stars_won(tab) == "2 stars" and stars_kept(tab, :toast) == "2 stars"
  expect tab.is_visible("Paid for") and tab.is_disabled("Bread guide")
}

test "a guided win leaves three saved stars alone" with test_tabs {
  tab = open_link(toast_9)
  cut_at(tab, [33])
  expect shown_scores(tab)[0] == "99" and stars_won(tab) == "3 stars"
  tab.reload()
  tab.click("Bread guide")
  cut_at(tab, [33])
  expect stars_won(tab) == "2 stars" and stars_kept(tab, :toast) == "3 stars"
}

test "the guided knife ignores the arrows, and the same angle is the same cut" with test_tabs {
  tab = open_link(toast_9)
  press_each(tab, ["g", "c"])
  expect 66 <= number_in(shown_scores(tab)[0]) <= 68
  expect tab.has_text(css(".commentary"), "The cheese was least fair: Mo got")
  for keys in ["left e q c", "right c"] {
    press_each(tab, keys.words().list())
    expect tab.is_visible("Already weighed as Cut 1. You have 2 left.")
  }

  cut_at(tab, [33])
  expect stars_won(tab) == "1 star"
}

test "any drag turns the guided knife, to the slider's cut for that angle" with test_tabs {
  tab = open_link(toast_9)
  tab.press("g")
  pivot = Vector.of(fitted(bread_of(:toast, 9), knife_turned_to(90)).center())
  (from, to, angle) = each((-100.0, -100.0, "135"), (100.0, 100.0, "45"), (0.0, 100.0, "135"))
  drag_on_road(tab, (pivot.x, pivot.y + from), (pivot.x + 100.0, pivot.y + to))
  expect tab.value("Angle") == angle
  press_each(tab, ["c", "e"])
  tab.type("Angle", angle)
  expect tab.is_visible("Already weighed as Cut 1. You have 2 left.")
}

test "the guided ring's radius follows its center, and nothing else" with test_tabs {
  set_time_limit(120s)
  tab = open_link(pickled_14)
  tab.press_in("Radius", "g")
  for key in ["e", "q", "q"] {
    tab.press(key)
    expect tab.value("Radius") == "221" and tab.is_disabled("Radius")
  }

  expect shown_shares(tab).all(share => share.ends_with("?"))
  for _ in 0..41 { tab.press("left") }
  tab.press("down")
  expect tab.value("Radius") == "170"
  tab.press("c")
  expect 95 <= number_in(shown_scores(tab)[0]) <= 97 and stars_won(tab) == "2 stars"
}

test "a drag on the guided ring's rim moves its center" with test_tabs {
  tab = open_link(pickled_14)
  tab.press("g")
  drag_on_road(tab, (661.0, 330.0), (538.0, 333.0))
  expect tab.value("Radius") == "170"
}

test "where no ring halves the bread, a cut is refused until the guide is off" with test_tabs {
  tab = open_link(pickled_14)
  tab.press("g")
  drag_on_road(tab, (400.0, 400.0), (870.0, 10.0))
  tab.press_in("Cut and weigh", "enter")
  tab.press("c")
  expect tab.has_text(css(".refusal"), "No ring here can halve the bread")
  expect tab.value("Radius") == "360" and tries_used(tab) == 0

  tab.click("Bread guide")
  expect tab.value("Radius") == "360" and tab.count(css(".refusal")) == 0
  tab.press("c")
  expect shown_shares(tab)[0] == "Mo: 0" and shown_scores(tab)[0] == "0"
}

test "the guide's own shift is a move, which ends the roller and may win" with test_tabs {
  tab = open_tab("/?lunch=sandwich&seed=3")
  press_each(tab, ["g", "c"])
  expect stars_won(tab) == "2 stars"
}

test "the guide is free at the last try, and can't be switched after it" with test_tabs {
  tab = open_link(sandwich_1)
  cut_at(tab, [38, 60])
  expect tab.is_visible("Free now")
  cut_at(tab, [218])
  for pause in [0s, 3s] {
    wait(pause)
    tab.click("Cut 2")
    tab.press("g")
    expect tab.is_disabled("Bread guide") and not tab.is_checked("Bread guide")
  }
}
