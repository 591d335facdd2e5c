// Choosing a lettuce, and how a dialog pauses the game.
import test_tabs { BrowserTab, css, wait }
import ./helpers/player { choose, drop_when, open_game, place_of }

with test_tabs

test "the menu gives each lettuce's distance and weight in order, and the banquet's size" {
  tab = open_game()
  tab.press("l")
  (names, figures) = (tab.texts(css(".dish strong")), tab.texts(css(".dish small")))
  expect List.filled_by(6, i => "{names[i]}: {figures[i]}") == [
    "Little Gem: 38 cm, weighs 0",
    "Butterhead: 47 cm, weighs 1",
    "Romaine: 59 cm, weighs 1",
    "Lollo Rosso: 72 cm, weighs 2",
    "Frisée: 89 cm, weighs 2",
    "Iceberg: 102 cm, weighs 4",
  ]
  expect names[7] == "Banquet" and figures[7] == "18 lettuces"
}

test "choosing a lettuce starts its round, and hands the keys to the game" {
  tab = open_game()
  drop_when(tab, "firm")
  tab.click(css(".chooser"))
  expect tab.texts(css(".dish small"))[..2].list() == ["38 cm, weighs 0", "47 cm, weighs 1"]
  tab.click(css(".dish strong", text: "Romaine"))
  expect tab.texts(css(".chooser, .left")) == ["Romaine", "8 turtles left"]
  expect tab.count(css(".pancake")) == 4
  expect tab.is_focused("Drop the tower")
}

// How far the first walker goes in a second.
fn speed_shown(tab: BrowserTab) -> F64 {
  wait(100ms)
  from = place_of(tab, 1).0
  wait(1s)
  place_of(tab, 1).0 - from
}

test "each lettuce's turtles walk at its pace, however its round was started" {
  // At a pace of 1, the first walker goes 23 cm a second, or 27.6 if it's a pancake.
  tab = open_game()
  expect speed_shown(tab).is_near(0.8 * 23.0, 0.05)
  choose(tab, "Romaine")
  expect speed_shown(tab).is_near(0.9 * 23.0, 0.05)
  choose(tab, "Iceberg")
  expect speed_shown(tab).is_near(1.1 * 27.6, 0.05)
  tab.press("r")
  expect speed_shown(tab).is_near(1.1 * 27.6, 0.05)
}

test "the turtle waits while the help is open" {
  tab = open_game()
  wait(300ms)
  tab.press("?")
  paused_at = place_of(tab, 1)
  wait(1s)
  expect place_of(tab, 1) == paused_at
}

test "the turtle waits while the menu is open, and Space then drops the tower" {
  tab = open_game()
  wait(1300ms)
  tab.click(css(".chooser"))
  paused_at = place_of(tab, 1)
  wait(2s)
  expect place_of(tab, 1) == paused_at
  tab.press("escape")
  tab.press("space")
  expect tab.count(css("dialog")) == 0 and tab.is_visible("5 turtles left")
}
