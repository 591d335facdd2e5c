// What the card and the advice must keep clear of, as Chromium lays them out.
import test_tabs { BrowserTab, css }
import ./banquets { clean_plate }
import ./player { choose, drop_when, open_game, play_at, wait_for_turn }

with test_tabs

fn open_round(name: Str, has_touch: Bool) -> BrowserTab {
  tab = open_game(has_touch: has_touch)

  // The picture would otherwise slide by the real clock, and not by the test's.
  tab.set_reduced_motion(true)
  choose(tab, name)
  tab
}

fn play_on(tab: BrowserTab, footings: [Str]) {
  for footing in footings { drop_when(tab, footing) }
  wait_for_turn(tab)
}

// The turtles from one rank down to another. The top one's rank is 0.
fn turtles(top: Int, bottom: Int) -> Text {
  ".turtle:nth-last-child(n + {top + 1}):nth-last-child(-n + {bottom + 1})"
}

// A turtle's box has its weight in it.
fn expect_clear_of_card(tab: BrowserTab, standing: Str, width: Int, height: Int) {
  tab.resize(width, height)
  card = tab.bounding_box(css(".result"))
  for box in tab.bounding_boxes(css("{standing}, header button")) {
    expect not box.overlaps(card)
    expect 0.0 <= box.x and box.x + box.width <= F64(width)
  }
}

test "a win's card is clear of the tower and the toolbar, on small phones and in half a screen" {
  set_time_limit(300s)
  (name, weights) = each(("Little Gem", "150 68 31 14 8 4"), ("Romaine", "368 223 88 46 28 12 8 4"))
  drops = weights.words().list().size - 1
  tab = open_round(name, each(false, true))
  play_on(tab, List.filled(drops, "firm"))
  expect tab.is_visible("Lunch is served!")
  expect tab.texts(css("{turtles(0, drops)} .weight")).join(" ") == weights
  for (width, height) in [(320, 568), (667, 375), (700, 600), (768, 700)] {
    expect_clear_of_card(tab, turtles(0, drops), width, height)
  }
}

test "a clean plate's card is clear of the tower and the toolbar" {
  set_time_limit(600s)
  tab = open_round("Banquet", true)
  play_at(tab, clean_plate)
  expect tab.is_visible("A clean plate!")
  expect tab.texts(css("{turtles(14, 14)} .weight")) == ["276,068"]
  expect_clear_of_card(tab, turtles(0, 14), 667, 375)
}
