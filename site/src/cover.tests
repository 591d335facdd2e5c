// What the card and the advice must keep clear of, as Chromium lays them out.
import test_tabs { BrowserTab, css, wait }
import ./helpers/banquet_places { clean_plate, tips_at_the_eighth }
import ./helpers/player {
  choose, drop_at, drop_when, open_game, play_at, turtle_of, turtles_of, wait_for_turn,
}

with test_tabs

// The corners of what's supported, common screens, and the tighter side of each limit in the
// styles.
const supported_windows = [
  (320, 548), (320, 1000), (359, 548), (360, 640), (374, 548), (375, 548), (390, 800), (464, 548),
  (548, 548), (549, 548), (562, 561), (640, 360), (640, 480), (640, 481), (667, 375), (700, 560),
  (700, 600), (704, 360), (768, 700), (800, 800), (801, 800), (844, 390), (1056, 481), (1056, 900),
  (1280, 600), (1280, 800), (2560, 360), (2560, 2160),
]

fn open_round(name: Str, has_touch: Bool) -> BrowserTab {
  tab = open_game(has_touch: has_touch)

  // The picture would otherwise slide by the real clock, and not by the test's.
  tab.set_reduced_motion(true)
  choose(tab, name)
  tab
}

fn play_on(tab: BrowserTab, footings: [Str]) {
  for footing in footings { drop_when(tab, footing) }
  wait_for_turn(tab)
}

// A turtle's box has its weight in it.
fn expect_clear_of_card(tab: BrowserTab, standing: Str, width: Int, height: Int) {
  tab.resize(width, height)
  card = tab.bounding_box(css(".result"))
  for box in tab.bounding_boxes(css("{standing}, header button")) {
    expect not box.overlaps(card)
    expect 0.0 <= box.x and box.x + box.width <= F64(width)
  }
}

fn expect_card_fits_everywhere(tab: BrowserTab, standing: Str) {
  for (width, height) in supported_windows {
    expect_clear_of_card(tab, standing, width, height)

    // It doesn't manage that by being cut short, or off the screen.
    boxes = tab.bounding_boxes(css(".result, .result > *"))
    floor = boxes[0].y + boxes[0].height
    expect floor <= F64(height)
    expect boxes.all(part => boxes[0].y <= part.y and part.y + part.height <= floor)
  }
}

test "a win's card is clear of the tower and the toolbar, on small phones and in half a screen" {
  set_time_limit(300s)
  (name, weights) = each(("Little Gem", "150 68 31 14 8 4"), ("Romaine", "368 223 88 46 28 12 8 4"))
  drops = weights.words().list().size - 1
  tab = open_round(name, each(false, true))
  play_on(tab, List.filled(drops, "firm"))
  expect tab.is_visible("Lunch is served!")
  expect tab.texts(css("{turtles_of(0, drops)} .weight")).join(" ") == weights
  for (width, height) in [(320, 568), (667, 375), (700, 600), (768, 700)] {
    expect_clear_of_card(tab, turtles_of(0, drops), width, height)
  }
}

test "a clean plate's card is clear of the tower and the toolbar" {
  set_time_limit(600s)
  tab = open_round("Banquet", true)
  play_at(tab, clean_plate)
  expect tab.is_visible("A clean plate!")
  expect tab.texts(css("{turtle_of(14)} .weight")) == ["276,068"]
  expect_card_fits_everywhere(tab, turtles_of(0, 14))
}

test "the tallest card is clear of what's left of a tower" {
  set_time_limit(300s)
  tab = open_round("Romaine", each(false, true))
  play_on(tab, ["shaky", "firm", "firm", "firm", "firm", "firm", "firm"])
  expect tab.is_visible("One bite too many") and tab.is_visible("Next: Lollo Rosso")
  expect_card_fits_everywhere(tab, turtles_of(1, 7))
}

test "the wordiest card is clear of what's left of a banquet's tower" {
  set_time_limit(300s)
  tab = open_round("Banquet", true)
  play_at(tab, tips_at_the_eighth)
  expect tab.is_visible("One bite too many") and tab.is_visible("A new best!")
  expect_card_fits_everywhere(tab, turtles_of(tab.count(css(".canopy")), 8))
}

test "a miss's card is clear of the turtle that was missed" {
  set_time_limit(300s)
  landings = each(0, 8)
  tab = open_round("Iceberg", true)
  play_on(tab, List.filled(landings, "firm") + ["off"])
  expect tab.is_visible("Turtles overboard!")
  expect_card_fits_everywhere(tab, turtle_of(landings + 1))
}

fn expect_note_clear(tab: BrowserTab) {
  note = tab.bounding_box(css(".landing"))
  others = tab.bounding_boxes(css("h1, header button, footer > *, .weight, [role=alert]"))
  expect not others.any(box => box.overlaps(note))
}

test "on a short phone, no text is over a banquet's notes for as long as they show" {
  set_time_limit(600s)
  tab = open_round("Banquet", true)
  tab.resize(375, 548)
  for i, place in clean_plate {
    drop_at(tab, place)
    tab.set_frame_rate(20)
    wait(300ms)
    note = tab.texts(css(".landing"))[0]
    if i == 8 { expect note == "Perfect! +17 cm" }
    while tab.count(css(".landing")) == 1 {
      expect_note_clear(tab)
      wait(200ms)
    }
  }
}

test "in every supported window, no text is over the note on any drop" {
  set_time_limit(600s)

  // These bring the longest advice, under small towers and tall ones, with a tally and without.
  (name, footings) = each(
    ("Little Gem", List.filled(3, "firm")),
    ("Iceberg", ["shaky"] + List.filled(8, "firm")),
    ("Banquet", List.filled(13, "firm")),
  )
  tab = open_round(name, true)

  // The banquet then has the warning of a failed save too.
  tab.set_storage_full(true)
  for footing in footings {
    drop_when(tab, footing)
    wait(300ms)
    for (width, height) in supported_windows {
      tab.resize(width, height)
      expect_note_clear(tab)
    }
  }
}
