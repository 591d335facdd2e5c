// Which stars are saved, and which lettuce they open the page with.
import test_tabs { css, wait }
import ./helpers/player {
  choose, drop_when, open_game, open_with, place_by_selector, place_of, reach_lettuce, read_card,
  stars_shown, wait_for,
}

with test_tabs

test "a win is saved even if the player leaves before the bite" {
  set_time_limit(120s)
  tab = open_game()
  reach_lettuce(tab)
  tab.reload()
  expect tab.texts(css(".chooser")) == ["Butterhead"]
  expect stars_shown(tab) == [3, 0, 0, 0, 0, 0, 0]
}

test "a greedy win falls from its highest shaky joint, and doesn't lower a better record" {
  set_time_limit(120s)
  tab = open_with(`{"stars": {"little-gem": 1, "butterhead": 3}}`)
  choose(tab, "Butterhead")
  for footing in ["firm", "shaky", "shaky", "firm", "firm"] { drop_when(tab, footing) }
  expect tab.count(css(".sweat")) == 2
  expect tab.texts(css(".strained .weight")) == ["31", "14"]
  expect tab.has_text(css(".advice"), "Someone's sweating.")
  drop_when(tab, "firm")

  expect read_card(tab) == [
    "One bite too many",
    "You got the lettuce, but it tipped the tower off the turtle that weighs 14.",
  ]
  expect tab.count(css(".canopy")) == 2

  // It starts at the front of the third turtle's flat, which reaches 15, and the lettuce goes too.
  expect place_by_selector(tab, ".crack").0.is_near(place_of(tab, 2).0 + 15.0, 0.001)
  expect tab.count(css(".prize")) == 0 and tab.count(css(".mouthful")) == 1
  expect tab.texts(css(".result .won")) == ["Won: Reach the lettuce", "Won: Spare a turtle"]
  expect stars_shown(tab) == [1, 3, 0, 0, 0, 0, 0]

  tab.press("space")
  expect tab.texts(css(".chooser")) == ["Romaine"]
}

test "a win of one star is saved as one, and a better win of two as two" {
  set_time_limit(120s)
  tab = open_with(`{"stars": {"little-gem": 3}}`)

  // One shaky drop loses the star for standing, and two timid ones that for a spare turtle.
  drop_when(tab, "shaky")
  for _ in 0..2 {
    wait_for(tab, "firm")
    wait(700ms)
    tab.press("space")
  }

  for _ in 0..4 { drop_when(tab, "firm") }
  expect tab.texts(css(".gauge span")) == ["0 turtles left", "Reached!"]
  expect read_card(tab)[0] == "One bite too many"
  expect tab.texts(css(".result .won")) == ["Won: Reach the lettuce"]
  expect stars_shown(tab) == [3, 1, 0, 0, 0, 0, 0]

  tab.press("r")
  for _ in 0..5 { drop_when(tab, "shaky") }
  expect tab.texts(css(".gauge span")) == ["2 turtles left", "Reached!"]
  tab.reload()
  expect stars_shown(tab) == [3, 2, 0, 0, 0, 0, 0]
  expect tab.stored(:local, "records") == `{"stars":{"little-gem":3,"butterhead":2}}`
}

test "a round that's lost or left saves nothing" {
  tab = open_game()
  drop_when(tab, "firm")
  expect tab.stored(:local, "records") is none
  drop_when(tab, "off")
  expect read_card(tab)[0] == "Turtles overboard!"
  expect tab.stored(:local, "records") is none
}

test "a win keeps the stars that another tab won meanwhile" {
  set_time_limit(120s)
  tab = open_game()
  for _ in 0..4 { drop_when(tab, "firm") }

  // This tab hasn't heard of the other's save by the time of its own.
  tab.store(:local, "records", `{"stars": {"romaine": 2}}`, is_heard: false)
  drop_when(tab, "firm")
  expect stars_shown(tab) == [3, 0, 2, 0, 0, 0, 0]
}

test "a returning player starts at the first lettuce that they haven't reached" {
  tab = open_with(`{"stars": {"little-gem": 1, "butterhead": 2, "lollo-rosso": 3}}`)
  expect tab.texts(css(".chooser")) == ["Romaine"]
}

test "records that can't be read give a new game" {
  tab = open_with(`{"stars": {"little-gem": 9}}`)
  expect tab.texts(css(".chooser")) == ["Little Gem"]
  expect stars_shown(tab).sum() == 0
}

test "records that can't be read bring no notice, and are still kept after the next win" {
  set_time_limit(120s)
  unread = `{"stars": {"little-gem": 9}}`
  tab = open_with(unread)
  expect tab.count(css(".toast, [role=alert]")) == 0
  reach_lettuce(tab)
  expect tab.stored(:local, "records") == `{"stars":{"little-gem":3}}`
  expect tab.stored(:local, "records.unread") == unread
}

test "a player who has reached the whole garden starts at the day's salad" {
  ids = garden.lettuces.map(lettuce => "\"{lettuce.id}\": 2").join(", ")
  tab = open_with("\{\"stars\": \{{ids}}}")
  expect tab.texts(css(".chooser")) == ["Daily salad"]
  expect stars_shown(tab) == [2, 2, 2, 2, 2, 2, 0]
}
