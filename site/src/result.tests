import test_tabs { css, role, wait }
import ./helpers/player { choose, drop_when, open_game, place_of, read_card, wait_for, win }

with test_tabs

test "five perfect drops win the first lettuce, and the dashboard counts them down" {
  set_time_limit(120s)
  tab = open_game()
  var readings = [tab.texts(css(".gauge span"))].list()
  for _ in 0..5 {
    drop_when(tab, "firm")
    readings.push(tab.texts(css(".gauge span")))
  }

  expect readings == [
    ["6 turtles left", "38 cm to go"],
    ["5 turtles left", "30 cm to go"],
    ["4 turtles left", "22 cm to go"],
    ["3 turtles left", "13 cm to go"],
    ["2 turtles left", "2 cm to go"],
    ["1 turtle left", "Reached!"],
  ]
  expect read_card(tab) == ["Lunch is served!", "A tower of 6 turtles leaned out 38 cm."]
  expect tab.count(css(".result .won")) == 3

  tab.click("Copy my result")
  expect tab.copied() == "Turtles from Below: Little Gem\n🐢🐢🐢🐢🐢🐢🥬 ★★★"
  expect tab.is_visible("Copied!")
  tab.click("Play again")
  expect tab.texts(css(".chooser, .left")) == ["Little Gem", "6 turtles left"]
}

test "a press that's far too early says by how much, and Space starts again" {
  tab = open_game()

  // The turtle sets out 28.6 behind the line, which is taken as 28, and its flat reaches 12.
  tab.press("space")
  expect read_card(tab) == ["Turtles overboard!", "The tower missed the flat by 16 cm."]
  expect tab.count(css(".result li")) == 0

  tab.press("space")
  expect tab.count(css(".result")) == 0 and tab.is_focused("Drop the tower")
  wait(500ms)
  expect tab.count(css(".plumb")) == 1 and place_of(tab, 0).0 == 0.0
}

test "timid drops use up the turtles" {
  set_time_limit(120s)
  tab = open_game()
  for _ in 0..6 {
    wait_for(tab, "firm")
    wait(600ms)
    tab.press("space")
  }

  gap = tab.texts(css(".gap"))[0].strip_suffix(" to go") else ""
  expect read_card(tab)
    == ["Out of turtles", "The lettuce is still {gap} away. Drop nearer the front of each flat."]
  expect tab.count(css(".prize")) == 1 and tab.count(css(".mouthful")) == 0
  expect gap == "{(38.0 - place_of(tab, 0).0).ceil()} cm"
}

test "a win's verdict is in sight on a small phone that's turned on its side" {
  set_time_limit(120s)
  tab = open_game()
  tab.resize(568, 260)
  win(tab)
  expect tab.bounding_box(css("#verdict")).y >= 0.0
}

test "the last lettuce's card leads to the menu, and is the same once that's closed" {
  set_time_limit(120s)
  tab = open_game()
  choose(tab, "Iceberg")
  win(tab)
  expect tab.texts(css(".result button")) == ["Play again", "More lettuces", "Copy my result"]
  expect tab.is_focused("More lettuces")

  before = tab.texts(css(".result"))
  tab.press("space")
  expect tab.is_visible(role(:dialog, "Choose a lettuce"))
  tab.press("escape")
  expect tab.count(css("dialog")) == 0 and tab.texts(css(".result")) == before
  expect tab.is_focused("More lettuces")
}
