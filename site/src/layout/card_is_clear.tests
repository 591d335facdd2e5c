// The card keeps clear of the tower and the toolbar, in every supported window.
import test_tabs { BrowserTab, css }
import ../helpers/banquet_places { clean_plate, tips_at_the_eighth }
import ../helpers/player { drop_when, open_round, play_at, turtle_of, turtles_of, wait_for_turn }
import ../helpers/windows { supported_windows }

with test_tabs

fn play_on(tab: BrowserTab, footings: [Str]) {
  for footing in footings { drop_when(tab, footing) }
  wait_for_turn(tab)
}

// A turtle's box has its weight in it.
fn expect_clear_of_card(tab: BrowserTab, standing: Str, width: Int, height: Int) {
  tab.resize(width, height)
  card = tab.bounding_box(css(".result"))
  for box in tab.bounding_boxes(css("{standing}, header button")) {
    expect not box.overlaps(card)
    expect 0.0 <= box.x and box.x + box.width <= F64(width)
  }
}

fn expect_card_fits_everywhere(tab: BrowserTab, standing: Str) {
  for (width, height) in supported_windows {
    expect_clear_of_card(tab, standing, width, height)

    // It doesn't manage that by being cut short, or off the screen.
    boxes = tab.bounding_boxes(css(".result, .result > *"))
    floor = boxes[0].y + boxes[0].height
    expect floor <= F64(height)
    expect boxes.all(part => boxes[0].y <= part.y and part.y + part.height <= floor)
  }
}

test "a win's card is clear of the tower and the toolbar, on small phones and in half a screen" {
  set_time_limit(300s)
  (name, weights) = each(("Little Gem", "150 68 31 14 8 4"), ("Romaine", "368 223 88 46 28 12 8 4"))
  drops = weights.words().list().size - 1
  tab = open_round(name, has_touch: each(false, true))
  play_on(tab, List.filled(drops, "firm"))
  expect tab.is_visible("Lunch is served!")
  expect tab.texts(css("{turtles_of(0, drops)} .weight")).join(" ") == weights
  for (width, height) in [(320, 568), (667, 375), (700, 600), (768, 700)] {
    expect_clear_of_card(tab, turtles_of(0, drops), width, height)
  }
}

test "a clean plate's card is clear of the tower and the toolbar" {
  set_time_limit(600s)
  tab = open_round("Banquet", has_touch: true)
  play_at(tab, clean_plate)
  expect tab.is_visible("A clean plate!")
  expect tab.texts(css("{turtle_of(14)} .weight")) == ["276,068"]
  expect_card_fits_everywhere(tab, turtles_of(0, 14))
}

test "the tallest card is clear of what's left of a tower" {
  set_time_limit(300s)
  tab = open_round("Romaine", has_touch: each(false, true))
  play_on(tab, ["shaky", "firm", "firm", "firm", "firm", "firm", "firm"])
  expect tab.is_visible("One bite too many") and tab.is_visible("Next: Lollo Rosso")
  expect_card_fits_everywhere(tab, turtles_of(1, 7))
}

test "the wordiest card is clear of what's left of a banquet's tower" {
  set_time_limit(300s)
  tab = open_round("Banquet", has_touch: true)
  play_at(tab, tips_at_the_eighth)
  expect tab.is_visible("One bite too many") and tab.is_visible("A new best!")
  expect_card_fits_everywhere(tab, turtles_of(tab.count(css(".canopy")), 8))
}

test "a miss's card is clear of the turtle that was missed" {
  set_time_limit(300s)
  landings = each(0, 8)
  tab = open_round("Iceberg", has_touch: true)
  play_on(tab, List.filled(landings, "firm") + ["off"])
  expect tab.is_visible("Turtles overboard!")
  expect_card_fits_everywhere(tab, turtle_of(landings + 1))
}
