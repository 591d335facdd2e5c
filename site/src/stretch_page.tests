// The stretch for one last lettuce, as the page shows it.
import test_tabs { BrowserTab, becomes_true, css, wait }
import ./helpers/banquet_places {
  dares_not_stretch, runs_out, stretches_to_a_clean_plate, tips_at_a_stretch,
}
import ./helpers/player {
  dashboard, drop_at, open_banquet, open_game, place_by_selector, place_of, play_at, read_card,
  turtle_of,
}

with test_tabs

// How far the top turtle's head is drawn beyond its usual place.
fn neck(tab: BrowserTab) -> F64 { place_by_selector(tab, "{turtle_of(0)} .head").0 - 9.0 }

// Waits for the card, and returns the furthest that the neck went out meanwhile.
fn watch_neck(tab: BrowserTab) -> F64 {
  var longest = 0.0
  tab.set_frame_rate(20)
  for _ in 0..200 {
    if tab.count(css(".result")) == 1 { return longest }
    longest = max(longest, neck(tab))
    if neck(tab) > 0.0 { expect tab.texts(css(".gap")) == ["Reached!"] }
    wait(100ms)
  }

  panic("the round didn't end")
}

fn open_at_last_turtle(places: [Int]) -> BrowserTab {
  tab = open_banquet()
  play_at(tab, places[..13])
  tab
}

test "the help mentions the stretch" {
  tab = open_game()
  tab.press("?")
  expect tab.has_text(css("dialog"), "stretches its neck up to 3 cm")
}

test "the top turtle doesn't stretch while a turtle is left, however long that paces" {
  set_time_limit(300s)
  tab = open_at_last_turtle(runs_out)
  for _ in 0..60 {
    expect dashboard(tab) == ["1 turtle left", "1 cm to go", "13 eaten", "Will hold 18"]
    expect neck(tab) == 0.0
    wait(500ms)
  }
}

test "after the last turtle, the neck goes out until the mouth meets the lettuce" {
  set_time_limit(300s)
  (last, stretch) = each((-178, 3), (-182, 1))
  tab = open_at_last_turtle(runs_out)
  drop_at(tab, last)
  expect becomes_true(5s, () => tab.is_visible("15 eaten"))
  expect tab.is_visible("{stretch} cm to go") and neck(tab) == 0.0

  expect becomes_true(1s, () => neck(tab) > 0.0)
  expect tab.is_visible("Reached!") and tab.count(css(".mouthful")) == 0
  expect tab.count(css(".landing")) == 1
  (lettuce, _) = place_by_selector(tab, ".prize")
  places = List.filled_by(15, rank => place_of(tab, rank))

  // The lettuce is taken just where it hung, with its middle 7.5 beyond the mouth.
  expect becomes_true(1s, () => tab.count(css(".mouthful")) == 1)
  expect neck(tab) == F64(stretch) and List.filled_by(15, rank => place_of(tab, rank)) == places
  expect (places[0].0 + 15.0 + neck(tab) + 7.5).is_near(lettuce, 0.001)
  expect tab.has_text(css(".eaten"), "15 eaten")
  expect tab.attribute(css("g:has(> .mouthful)"), "transform")
    == "scale(1) translate({22 + stretch}.5 -3) scale(1)"

  expect watch_neck(tab) == F64(stretch) and neck(tab) == 0.0
  expect read_card(tab) == ["Out of turtles", "You ate 16 of 18 lettuces.", "A new best!"]
    and tab.is_visible("16 eaten")
  tab.click("Copy my result")
  expect tab.copied() == "Turtles from Below: Banquet\n{"🐢".repeat(15)}🥬 16 of 18"
}

test "there's no stretch for a lettuce that's 4 cm away" {
  set_time_limit(300s)
  tab = open_at_last_turtle(runs_out)
  drop_at(tab, -176)
  expect watch_neck(tab) == 0.0 and tab.is_visible("4 cm to go")
  expect read_card(tab) == ["Out of turtles", "You ate 15 of 18 lettuces.", "A new best!"]
}

test "there's no stretch after a miss" {
  set_time_limit(300s)
  tab = open_at_last_turtle(runs_out)
  drop_at(tab, -192)
  expect watch_neck(tab) == 0.0
  expect read_card(tab) == ["Turtles overboard!", "You ate 13 of 18 lettuces.", "A new best!"]
}

test "a stretch for the eighteenth is a clean plate, and a best that's saved at the press" {
  set_time_limit(300s)
  tab = open_at_last_turtle(stretches_to_a_clean_plate)
  drop_at(tab, stretches_to_a_clean_plate[13])
  if each(true, false) {
    expect watch_neck(tab) == 2.0
    expect read_card(tab) == ["A clean plate!", "You ate 18 of 18 lettuces.", "A new best!"]
  }

  tab.reload()
  tab.press("l")
  expect tab.is_visible("Best: 18 of 18")
}

test "a stretched bite tips the tower off the highest joint that won't bear it" {
  set_time_limit(300s)
  tab = open_at_last_turtle(tips_at_a_stretch)
  drop_at(tab, tips_at_a_stretch[13])
  expect watch_neck(tab) == 2.0 and tab.is_visible("Will hold 15")
  expect read_card(tab) == [
    "One bite too many",
    "You ate 15 of 18 lettuces. The last bite tipped the tower off the turtle that weighs 12.",
    "A new best!",
  ]
}

test "a tower that's said to hold 16 isn't tipped by a stretch for the 16th" {
  set_time_limit(300s)
  tab = open_at_last_turtle(dares_not_stretch)
  drop_at(tab, dares_not_stretch[13])
  expect watch_neck(tab) == 0.0
  expect dashboard(tab) == ["0 turtles left", "3 cm to go", "15 eaten", "Will hold 16"]
  expect read_card(tab) == ["Out of turtles", "You ate 15 of 18 lettuces.", "A new best!"]
}

test "there's no stretch in the garden" {
  set_time_limit(120s)
  tab = open_game()
  for place in [-6, -13, -19, -27, -35, -44] { drop_at(tab, place) }
  expect watch_neck(tab) == 0.0
  expect read_card(tab)
    == ["Out of turtles", "The lettuce is still 1 cm away. Drop nearer the front of each flat."]
  expect tab.count(css(".result .star")) == 0 and tab.stored(:local, "records") is none
}
