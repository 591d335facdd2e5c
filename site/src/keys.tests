import test_tabs { css, role, wait }
import ./player { drop_when, open_game, wait_for }

with test_tabs

test "each key does what the help says" {
  tab = open_game()
  tab.press("?")
  expect tab.is_visible(role(:dialog, "How to play"))
  tab.press("escape")
  drop_when(tab, "firm")
  expect tab.is_visible("5 turtles left")
  tab.press("r")
  expect tab.is_visible("6 turtles left")
  tab.press("m")
  expect tab.attribute("Sound", "aria-pressed") == "true"
  tab.press("l")
  expect tab.is_visible(role(:dialog, "Choose a lettuce"))
}

test "Space on a button in the toolbar presses that, and doesn't drop the tower" {
  tab = open_game()
  wait_for(tab, "firm")
  tab.focus("Sound")
  tab.press("space")
  expect tab.attribute("Sound", "aria-pressed") == "true" and tab.is_visible("6 turtles left")
}

test "a key that's held down drops once, and doesn't skip the card" {
  key = each("space", "enter")
  tab = open_game()
  wait_for(tab, "firm")
  tab.key_down(key)
  wait_for(tab, "off")
  tab.key_repeat(key)
  expect tab.count(css(".plumb")) == 1
  tab.key_up(key)

  tab.key_down(key)
  wait(2s)
  tab.key_repeat(key)
  tab.key_up(key)
  expect tab.is_visible("Turtles overboard!")
}

test "Space finds its way back to the game when nothing has the focus" {
  tab = open_game()
  tab.press("space")
  wait(2s)
  tab.click(css("#verdict"))
  expect not tab.is_focused("Try again")
  tab.press("space")
  expect tab.is_focused("Try again")
}
