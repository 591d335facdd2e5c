// The banquet, as the page shows it.
import test_tabs { becomes_true, css }
import ./helpers/banquet_places {
  clean_plate, misses_after_one, runs_out, tips_at_the_eighth, tips_at_the_first,
}
import ./helpers/player {
  choose, dashboard, drop_at, open_banquet, open_game, place_by_selector, place_of, play_at,
  read_card, wait_for_turn,
}

with test_tabs

test "the banquet comes after the salad, and begins with nothing eaten" {
  tab = open_game()
  tab.press("l")
  expect tab.texts(css(".dish strong"))[6..].list() == ["Daily salad", "Banquet"]
  tab.click(css(".dish strong", text: "Banquet"))
  expect dashboard(tab) == ["14 turtles left", "10 cm to go", "0 eaten", "Will hold 18"]
  weights = tab.texts(css(".weight")).reversed()
  expect weights[1..5].list() == ["8", "12", "33", "108"] and weights[14] == "276,068"

  choose(tab, "Little Gem")
  expect dashboard(tab) == ["6 turtles left", "38 cm to go"]
}

test "the first advice and the help explain the banquet" {
  tab = open_banquet()
  for i, words in ["all 18 lettuces", "swallowed weighs on the tower", "the stripes lower it"] {
    expect tab.has_text(css(".advice"), words)
    drop_at(tab, clean_plate[i])
  }

  tab.press("?")
  expect tab.has_text(css("dialog"), "At the banquet, one tower eats up to 18 lettuces")
}

test "fourteen perfect drops clean the plate" {
  set_time_limit(300s)
  tab = open_banquet()
  for i, eaten in [0, 1, 1, 2, 3, 4, 5, 7, 9, 10, 13, 14, 17, 18] {
    drop_at(tab, clean_plate[i])
    expect becomes_true(1s, () => tab.count(css(".landing")) == 1)
    expect tab.has_text(css(".landing"), "Perfect!")
    wait_for_turn(tab)
    expect dashboard(tab)[2..].list() == ["{eaten} eaten", "Will hold 18"]
    expect tab.count(css(".prize")) == if eaten < 18 { 1 } else { 0 }
    if eaten < 18 {
      expect place_by_selector(tab, ".prize").0 == 10.0 * F64(eaten + 1) + 22.5
    }
  }

  expect read_card(tab) == ["A clean plate!", "You ate 18 of 18 lettuces.", "A new best!"]
  expect tab.stored(:local, "records") is none
  expect tab.count(css(".mouthful, .result .star")) == 0
  tab.reload()
  tab.press("l")
  expect tab.is_visible("Best: 18 of 18")
}

test "a drop on the stripes says how many the tower will hold, and the next one tips it" {
  set_time_limit(120s)
  tab = open_banquet()
  play_at(tab, tips_at_the_eighth[..2])
  expect dashboard(tab) == ["12 turtles left", "8 cm to go", "1 eaten", "Will hold 7"]
  expect tab.count(css(".sweat")) == 0
  play_at(tab, tips_at_the_eighth[2..7])

  // The count and the sweat wait for the swallow.
  drop_at(tab, tips_at_the_eighth[7])
  expect becomes_true(2s, () => tab.count(css(".mouthful")) == 1)
  expect dashboard(tab) == ["6 turtles left", "Reached!", "6 eaten", "Will hold 7"]
  expect tab.count(css(".sweat, .prize")) == 0
  expect becomes_true(2s, () => tab.is_visible("7 eaten"))
  expect tab.texts(css(".strained .weight")) == ["326", "33", "12"]
  expect tab.count(css(".mouthful")) == 0 and tab.count(css(".prize")) == 1

  wait_for_turn(tab)
  expect read_card(tab) == [
    "One bite too many",
    "You ate 7 of 18 lettuces. The last bite tipped the tower off the turtle that weighs 12.",
    "A new best!",
  ]
}

test "a tower that will hold nothing sweats at once, and scores 0" {
  tab = open_banquet()
  play_at(tab, tips_at_the_first[..1])
  expect tab.is_visible("Will hold 0") and tab.texts(css(".strained .weight")) == ["8"]
  expect tab.has_text(css(".advice"), "Someone's sweating.")
  play_at(tab, tips_at_the_first[1..])
  expect read_card(tab) == [
    "One bite too many",
    "You ate 0 of 18 lettuces. The last bite tipped the tower off the turtle that weighs 8.",
  ]
  expect tab.texts(css(".result button")) == ["Play again", "Copy my result"]
  expect not tab.is_visible("A new best!")
}

test "the bob warns of a miss that's due to a swallowed lettuce" {
  tab = open_banquet()
  play_at(tab, misses_after_one[..2])
  expect dashboard(tab)[2..].list() == ["1 eaten", "Will hold 16"]
  tab.set_frame_rate(60)
  expect becomes_true(5s, () => place_of(tab, 3).0 - place_of(tab, 0).0 > -29.0)
  expect tab.count(css(".plumb.off")) == 1
  tab.press("space")
  wait_for_turn(tab)
  expect read_card(tab) == ["Turtles overboard!", "You ate 1 of 18 lettuces.", "A new best!"]
}

test "the last turtle's bites count, and the result can be copied and played again" {
  set_time_limit(300s)
  tab = open_banquet()
  play_at(tab, runs_out[..13])
  expect tab.is_visible("13 eaten") and tab.is_visible("This is the last turtle.")
  play_at(tab, runs_out[13..])
  expect read_card(tab) == ["Out of turtles", "You ate 16 of 18 lettuces.", "A new best!"]
  expect tab.is_visible("16 eaten") and tab.is_focused("Play again")

  tab.click("Copy my result")
  expect tab.copied() == "Turtles from Below: Banquet\n{"🐢".repeat(15)}🥬 16 of 18"
  tab.click("Play again")
  expect dashboard(tab) == ["14 turtles left", "10 cm to go", "0 eaten", "Will hold 18"]
}

test "a drop's note isn't shown afresh after its bites" {
  tab = open_banquet()
  for place in clean_plate[..2] { drop_at(tab, place) }
  expect becomes_true(1s, () => tab.count(css(".landing")) == 1)
  expect becomes_true(5s, () => tab.count(css(".landing")) == 0)
  expect tab.count(css(".plumb")) == 1
}

test "both ends of a flat are striped once the tower leans inland" {
  tab = open_banquet()
  expect tab.count(css(".shaky-part")) == 1
  expect becomes_true(10s, () => place_of(tab, 1).0 > 6.0)
  tab.press("space")
  wait_for_turn(tab)

  // The pancake's flat reaches 16 each way.
  expect tab.count(css(".shaky-part")) == 2 and tab.count(css(`.shaky-part[x="-16"]`)) == 1
}
