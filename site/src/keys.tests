import test_tabs { role }
import ./helpers/player { drop_when, open_game }

with test_tabs

test "each key does what the help says" {
  tab = open_game()
  tab.press("?")
  expect tab.is_visible(role(:dialog, "How to play"))
  tab.press("escape")
  drop_when(tab, "firm")
  expect tab.is_visible("5 turtles left")
  tab.press("r")
  expect tab.is_visible("6 turtles left")
  tab.press("m")
  expect tab.attribute("Sound", "aria-pressed") == "true"
  tab.press("l")
  expect tab.is_visible(role(:dialog, "Choose a lettuce"))
}
