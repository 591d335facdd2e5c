import test_tabs { BrowserTab, css, role, wait }
import ./player { drop_when, open_game, read_result, wait_for }

with test_tabs

test "each key does what the help says" {
  tab = open_game()
  tab.press("?")
  expect tab.is_visible(role(:dialog, "How to play"))
  tab.press("escape")
  drop_when(tab, "firm")
  expect tab.is_visible("5 turtles left")
  tab.press("r")
  expect tab.is_visible("6 turtles left")
  tab.press("m")
  expect tab.attribute("Sound", "aria-pressed") == "true"
  tab.press("l")
  expect tab.is_visible(role(:dialog, "Choose a lettuce"))
}

test "Space on a button in the toolbar presses that, and doesn't drop the tower" {
  tab = open_game()
  wait_for(tab, "firm")
  tab.focus("Sound")
  tab.press("space")
  expect tab.attribute("Sound", "aria-pressed") == "true" and tab.is_visible("6 turtles left")
}

test "a key that's held down drops once, and doesn't skip the card" {
  key = each("space", "enter")
  tab = open_game()
  wait_for(tab, "firm")
  tab.key_down(key)
  wait_for(tab, "off")
  tab.key_repeat(key)
  expect tab.count(css(".plumb")) == 1
  tab.key_up(key)

  tab.key_down(key)
  wait(2s)
  tab.key_repeat(key)
  tab.key_up(key)
  expect tab.is_visible("Turtles overboard!")
}

test "Space finds its way back to the game when nothing has the focus" {
  tab = open_game()
  tab.press("space")
  wait(2s)
  tab.click(css("#verdict"))
  expect not tab.is_focused("Try again")
  tab.press("space")
  expect tab.is_focused("Try again")
}

fn lose(tab: BrowserTab) {
  tab.press("space")
  expect read_result(tab)[0] == "Turtles overboard!"
}

fn press_twice(tab: BrowserTab, key: Str) {
  tab.press(key)
  wait(150ms)
  tab.press(key)
}

// What the page shows three seconds on, which is long enough for a miss to have brought its card.
fn round_shown(tab: BrowserTab) -> List<Text> {
  wait(3s)
  tab.texts(css(".chooser, .gauge span, .result h2"))
}

test "a second Space on Try again doesn't lose the new round" {
  tab = open_game()
  lose(tab)
  press_twice(tab, "space")
  expect round_shown(tab) == ["Little Gem", "6 turtles left", "38 cm to go"]
}

test "a Space that's ignored doesn't put off the one that counts" {
  tab = open_game()
  lose(tab)
  tab.press("space")
  wait(400ms)
  tab.press("space")
  wait(200ms)
  expect tab.count(css(".plumb")) == 1
  tab.key_down("space")
  expect tab.count(css(".plumb")) == 0
  expect read_result(tab)[0] == "Turtles overboard!"
}

test "a second Space on Next, or a second Enter in the menu, doesn't lose the new round" {
  set_time_limit(120s)
  tab = open_game()
  for _ in 0..5 { drop_when(tab, "firm") }
  expect read_result(tab)[0] == "Lunch is served!" and tab.is_focused("Next: Butterhead")
  press_twice(tab, "space")
  expect round_shown(tab) == ["Butterhead", "7 turtles left", "47 cm to go"]

  drop_when(tab, "firm")
  tab.press("l")
  press_twice(tab, "enter")
  expect round_shown(tab) == ["Butterhead", "7 turtles left", "47 cm to go"]
}
