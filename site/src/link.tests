// Links to a lunch: following one, copying one, and what a damaged one gets.
// test/refused_clipboard.py has a browser that won't copy.
import test_tabs { BrowserTab, css, open_tab, role }
import ./support/driving { cut_at, open_link }
import ./support/reading { dish_title, shown_shares, tries_used }

with test_tabs

const apology = "That link doesn't name a lunch, so here's another."

fn link_in_play(tab: BrowserTab) -> Text {
  tab.click("Copy a link to this lunch")
  (tab.copied() else "").cut('?').1 else ""
}

test "a link serves its lunch until the player moves on, and can be copied" {
  tab = open_tab("/?lunch=club&seed=41")
  expect dish_title(tab) == "Club sandwich"
  tab.click("Copy a link to this lunch")
  expect (tab.copied() else "").ends_with("/?lunch=club&seed=41")
  tab.click("Lunch 2: Cheese sandwich")
  expect tab.address() == "/"
}

test "a damaged link says so, until another lunch is served" {
  set_time_limit(120s)
  tab = open_tab(
    each(
      "/?lunch=club&seed=9.",
      "/?lunch=club&seed=99999999999999999999",
      "/?lunch=soup&seed=1",
      "/?lunch=soup&seed=9",
      "/?lunch=club",
      "/?seed=9",
    )
  )
  expect dish_title(tab) == "Cheese on toast" and tab.is_visible(apology)
  tab.click("Lunch 2: Cheese sandwich")
  expect not tab.is_visible(apology) and tab.address() == "/"
}

test "a link that's copied at a damaged one serves the lunch in play, with no message" {
  set_time_limit(120s)
  tab = open_link("/?lunch=club&seed=9.")
  cut_at(tab, [50])
  query = link_in_play(tab)
  expect tab.is_visible("Copied. The link serves this very lunch.") and tab.is_visible(apology)

  friend = open_link("/?{query}")
  expect dish_title(friend) == "Cheese on toast" and not friend.is_visible(apology)
  cut_at(friend, [50])
  expect tries_used(friend) == 1 and shown_shares(friend) == shown_shares(tab)
}

test "the message is in view, covers no control, and moves none as it goes" {
  set_time_limit(120s)
  (width, height) = each((1366, 650), (390, 800), (360, 640))
  tab = open_tab("/?lunch=club&seed=9.")
  tab.resize(width, height)
  message = tab.bounding_box(role(:alert))
  expect message.y >= 0.0 and message.y + message.height <= F64(height)
  expect not tab.bounding_boxes(css("button, input, canvas")).any(box => box.overlaps(message))

  tab.click("Show answer")
  controls = tab.bounding_box(css(".controls"))
  expect tab.is_visible(apology)
  tab.click("Another helping")
  expect not tab.is_visible(apology) and tab.bounding_box(css(".controls")) == controls
}

test "a plain visit and a good link say nothing" {
  set_time_limit(120s)
  for address in ["/", "/?x=1"] { expect not open_tab(address).is_visible(apology) }

  for address in ["/?lunch=club&seed=9", "/?seed=9&x=1&lunch=club"] {
    tab = open_tab(address)
    expect link_in_play(tab) == "lunch=club&seed=9" and not tab.is_visible(apology)
  }
}

// Each part of an address is missing, sound or damaged. A sound one has what it's read as.
const lunch_parts: List<(Text, Text?)> = [
  ("", none), ("lunch=decker", "decker"), ("lunch=Decker", none), ("lunch=", none),
]

const seed_parts: List<(Text, Text?)> = [
  ("", none), ("seed=-09", "-9"), ("seed=9+", none), ("seed=%zz", none), ("seed", none),
]

test "any address with a lunch or a seed either serves that lunch or says that it hasn't" {
  set_time_limit(300s)
  tab = open_tab("/")
  tab.set_reduced_motion(true)
  tab.store(:local, "record", `{"stars":{"toast":1}}`)
  for (lunch_part, lunch) in lunch_parts {
    for (seed_part, seed) in seed_parts {
      tab.visit("/?{lunch_part}&{seed_part}")
      if lunch is some(name) and seed is some(number) {
        expect link_in_play(tab) == "lunch={name}&seed={number}" and not tab.is_visible(apology)
      } else {
        expect dish_title(tab) == "Cheese sandwich"
        expect tab.is_visible(apology) == (lunch_part + seed_part != "")
      }
    }
  }
}
