import test_tabs { BrowserTab, css, open_blank_tab, wait }
import time { Date }
import ./helpers/player {
  choose, drop_when, open_game, place_by_selector, place_of, reach_lettuce, read_card, stars_shown,
  wait_for,
}

with test_tabs

fn open_with(saved: Str) -> BrowserTab {
  tab = open_game()
  tab.store(:local, "records", saved)
  tab.reload()
  tab
}

test "the menu gives each lettuce's distance and weight in order, and the banquet's size" {
  tab = open_game()
  tab.press("l")
  (names, figures) = (tab.texts(css(".dish strong")), tab.texts(css(".dish small")))
  expect List.filled_by(6, i => "{names[i]}: {figures[i]}") == [
    "Little Gem: 38 cm, weighs 0",
    "Butterhead: 47 cm, weighs 1",
    "Romaine: 59 cm, weighs 1",
    "Lollo Rosso: 72 cm, weighs 2",
    "Frisée: 89 cm, weighs 2",
    "Iceberg: 102 cm, weighs 4",
  ]
  expect names[7] == "Banquet" and figures[7] == "18 lettuces"
}

test "choosing a lettuce starts its round, and hands the keys to the game" {
  tab = open_game()
  drop_when(tab, "firm")
  tab.click(css(".chooser"))
  expect tab.texts(css(".dish small"))[..2].list() == ["38 cm, weighs 0", "47 cm, weighs 1"]
  tab.click(css(".dish strong", text: "Romaine"))
  expect tab.texts(css(".chooser, .left")) == ["Romaine", "8 turtles left"]
  expect tab.count(css(".pancake")) == 4
  expect tab.is_focused("Drop the tower")
}

// How far the first walker goes in a second.
fn speed_shown(tab: BrowserTab) -> F64 {
  wait(100ms)
  from = place_of(tab, 1).0
  wait(1s)
  place_of(tab, 1).0 - from
}

test "each lettuce's turtles walk at its pace, however its round was started" {
  // At a pace of 1, the first walker goes 23 cm a second, or 27.6 if it's a pancake.
  tab = open_game()
  expect speed_shown(tab).is_near(0.8 * 23.0, 0.05)
  choose(tab, "Romaine")
  expect speed_shown(tab).is_near(0.9 * 23.0, 0.05)
  choose(tab, "Iceberg")
  expect speed_shown(tab).is_near(1.1 * 27.6, 0.05)
  tab.press("r")
  expect speed_shown(tab).is_near(1.1 * 27.6, 0.05)
}

test "the turtle waits while the help is open" {
  tab = open_game()
  wait(300ms)
  tab.press("?")
  paused_at = place_of(tab, 1)
  wait(1s)
  expect place_of(tab, 1) == paused_at
}

test "the turtle waits while the menu is open, and Space then drops the tower" {
  tab = open_game()
  wait(1300ms)
  tab.click(css(".chooser"))
  paused_at = place_of(tab, 1)
  wait(2s)
  expect place_of(tab, 1) == paused_at
  tab.press("escape")
  tab.press("space")
  expect tab.count(css("dialog")) == 0 and tab.is_visible("5 turtles left")
}

test "a win is saved even if the player leaves before the bite" {
  set_time_limit(120s)
  tab = open_game()
  reach_lettuce(tab)
  tab.reload()
  expect tab.texts(css(".chooser")) == ["Butterhead"]
  expect stars_shown(tab) == [3, 0, 0, 0, 0, 0, 0]
}

test "a greedy win falls from its highest shaky joint, and doesn't lower a better record" {
  set_time_limit(120s)
  tab = open_with(`{"stars": {"little-gem": 1, "butterhead": 3}}`)
  choose(tab, "Butterhead")
  for footing in ["firm", "shaky", "shaky", "firm", "firm"] { drop_when(tab, footing) }
  expect tab.count(css(".sweat")) == 2
  expect tab.texts(css(".strained .weight")) == ["31", "14"]
  expect tab.has_text(css(".advice"), "Someone's sweating.")
  drop_when(tab, "firm")

  expect read_card(tab) == [
    "One bite too many",
    "You got the lettuce, but it tipped the tower off the turtle that weighs 14.",
  ]
  expect tab.count(css(".canopy")) == 2

  // It starts at the front of the third turtle's flat, which reaches 15, and the lettuce goes too.
  expect place_by_selector(tab, ".crack").0.is_near(place_of(tab, 2).0 + 15.0, 0.001)
  expect tab.count(css(".prize")) == 0 and tab.count(css(".mouthful")) == 1
  expect tab.texts(css(".result .won")) == ["Won: Reach the lettuce", "Won: Spare a turtle"]
  expect stars_shown(tab) == [1, 3, 0, 0, 0, 0, 0]

  tab.press("space")
  expect tab.texts(css(".chooser")) == ["Romaine"]
}

test "a win of one star is saved as one, and a better win of two as two" {
  set_time_limit(120s)
  tab = open_with(`{"stars": {"little-gem": 3}}`)

  // One shaky drop loses the star for standing, and two timid ones that for a spare turtle.
  drop_when(tab, "shaky")
  for _ in 0..2 {
    wait_for(tab, "firm")
    wait(700ms)
    tab.press("space")
  }

  for _ in 0..4 { drop_when(tab, "firm") }
  expect tab.texts(css(".gauge span")) == ["0 turtles left", "Reached!"]
  expect read_card(tab)[0] == "One bite too many"
  expect tab.texts(css(".result .won")) == ["Won: Reach the lettuce"]
  expect stars_shown(tab) == [3, 1, 0, 0, 0, 0, 0]

  tab.press("r")
  for _ in 0..5 { drop_when(tab, "shaky") }
  expect tab.texts(css(".gauge span")) == ["2 turtles left", "Reached!"]
  tab.reload()
  expect stars_shown(tab) == [3, 2, 0, 0, 0, 0, 0]
  expect tab.stored(:local, "records") == `{"stars":{"little-gem":3,"butterhead":2}}`
}

test "a round that's lost or left saves nothing" {
  tab = open_game()
  drop_when(tab, "firm")
  expect tab.stored(:local, "records") is none
  drop_when(tab, "off")
  expect read_card(tab)[0] == "Turtles overboard!"
  expect tab.stored(:local, "records") is none
}

test "a win keeps the stars that another tab won meanwhile" {
  set_time_limit(120s)
  tab = open_game()
  for _ in 0..4 { drop_when(tab, "firm") }

  // This tab hasn't heard of the other's save by the time of its own.
  tab.store(:local, "records", `{"stars": {"romaine": 2}}`, is_heard: false)
  drop_when(tab, "firm")
  expect stars_shown(tab) == [3, 0, 2, 0, 0, 0, 0]
}

test "a returning player starts at the first lettuce that they haven't reached" {
  tab = open_with(`{"stars": {"little-gem": 1, "butterhead": 2, "lollo-rosso": 3}}`)
  expect tab.texts(css(".chooser")) == ["Romaine"]
}

test "records that can't be read give a new game" {
  tab = open_with(`{"stars": {"little-gem": 9}}`)
  expect tab.texts(css(".chooser")) == ["Little Gem"]
  expect stars_shown(tab).sum() == 0
}

test "records that can't be read bring no notice, and are still kept after the next win" {
  set_time_limit(120s)
  unread = `{"stars": {"little-gem": 9}}`
  tab = open_with(unread)
  expect tab.count(css(".toast, [role=alert]")) == 0
  reach_lettuce(tab)
  expect tab.stored(:local, "records") == `{"stars":{"little-gem":3}}`
  expect tab.stored(:local, "records.unread") == unread
}

test "a player who has reached the whole garden starts at the day's salad" {
  ids = garden.lettuces.map(lettuce => "\"{lettuce.id}\": 2").join(", ")
  tab = open_with("\{\"stars\": \{{ids}}}")
  expect tab.texts(css(".chooser")) == ["Daily salad"]
  expect stars_shown(tab) == [2, 2, 2, 2, 2, 2, 0]
}

test "a salad's stars are those of the player's own date, and not of the day before" {
  // A test begins at 09:00 UTC on 1 March, when it's still 28 February in Honolulu.
  (zone, stars) = each(("Europe/London", 1), ("Pacific/Honolulu", 2))
  tab = open_blank_tab()
  tab.store(:local, "records", `{"stars": {"daily-2027-02-28": 2, "daily-2027-03-01": 1}}`)
  tab.set_time_zone(zone)
  tab.visit("/")
  expect stars_shown(tab) == [0, 0, 0, 0, 0, 0, stars]
}

test "a page that's left open overnight offers the new day's salad" {
  tab = open_with(`{"stars": {"daily-2027-03-01": 3}}`)
  expect stars_shown(tab)[6] == 3

  // No frames run while the help is open.
  tab.press("?")
  wait(24h)
  tab.press("escape")
  expect stars_shown(tab)[6] == 0
}

test "the browser makes the same salad as the rules do anywhere else" {
  tab = open_game()
  choose(tab, "Daily salad")
  level = garden.daily(Date.parse("2027-03-01") else panic("that isn't a date")).level()
  expect tab.texts(css(".weight")).reversed()
    == level.turtles.map(turtle => turtle.weight.with_commas())
  expect tab.texts(css(".gap")) == ["{level.distance} cm to go"]
}

test "a salad that's won after midnight counts for the day on which it was chosen" {
  set_time_limit(120s)
  tab = open_game()
  choose(tab, "Daily salad")
  tab.press("?")
  wait(24h)
  tab.press("escape")
  reach_lettuce(tab)
  expect tab.stored(:local, "records") == `{"stars":{"daily-2027-03-01":3}}`
}
