import test_tabs { BrowserTab, css, role, wait }
import ./helpers/player { drop_when, lose, open_game, read_card, wait_for, win }
import ./helpers/screens { Screen, go_to, has_just_dropped }

with test_tabs

test "each key does what the help says" {
  tab = open_game()
  tab.press("?")
  expect tab.is_visible(role(:dialog, "How to play"))
  tab.press("escape")
  drop_when(tab, "firm")
  expect tab.is_visible("5 turtles left")
  tab.press("r")
  expect tab.is_visible("6 turtles left")
  tab.press("m")
  expect tab.attribute("Sound", "aria-pressed") == "true"
  tab.press("l")
  expect tab.is_visible(role(:dialog, "Choose a lettuce"))
}

test "Space on a button in the toolbar presses that, and doesn't drop the tower" {
  tab = open_game()
  wait_for(tab, "firm")
  tab.focus("Sound")
  tab.press("space")
  expect tab.attribute("Sound", "aria-pressed") == "true" and tab.is_visible("6 turtles left")
}

test "a key that's held down drops once, and doesn't skip the card" {
  key = each("space", "enter")
  tab = open_game()
  wait_for(tab, "firm")
  tab.key_down(key)
  wait_for(tab, "off")
  tab.key_repeat(key)
  expect tab.count(css(".plumb")) == 1
  tab.key_up(key)

  tab.key_down(key)
  wait(2s)
  tab.key_repeat(key)
  tab.key_up(key)
  expect tab.is_visible("Turtles overboard!")
}

test "Space finds its way back to the game when nothing has the focus" {
  tab = open_game()
  tab.press("space")
  wait(2s)
  tab.click(css("#verdict"))
  expect not tab.is_focused("Try again")
  tab.press("space")
  expect tab.is_focused("Try again")
}

fn press_twice(tab: BrowserTab, key: Str) {
  tab.press(key)
  wait(150ms)
  tab.press(key)
}

// What the page shows three seconds on, which is long enough for a miss to have brought its card.
fn round_shown(tab: BrowserTab) -> List<Text> {
  wait(3s)
  tab.texts(css(".chooser, .gauge span, .result h2"))
}

test "a second Space on Try again doesn't lose the new round" {
  tab = open_game()
  lose(tab)
  press_twice(tab, "space")
  expect round_shown(tab) == ["Little Gem", "6 turtles left", "38 cm to go"]
}

test "a Space that's ignored doesn't put off the one that counts" {
  tab = open_game()
  lose(tab)
  tab.press("space")
  wait(400ms)
  tab.press("space")
  wait(200ms)
  expect tab.count(css(".plumb")) == 1
  tab.key_down("space")
  expect tab.count(css(".plumb")) == 0
  expect read_card(tab)[0] == "Turtles overboard!"
}

test "a second Space on Next, or a second Enter in the menu, doesn't lose the new round" {
  set_time_limit(120s)
  tab = open_game()
  win(tab)
  expect tab.is_focused("Next: Butterhead")
  press_twice(tab, "space")
  expect round_shown(tab) == ["Butterhead", "7 turtles left", "47 cm to go"]

  drop_when(tab, "firm")
  tab.press("l")
  press_twice(tab, "enter")
  expect round_shown(tab) == ["Butterhead", "7 turtles left", "47 cm to go"]
}

// Tabs from button to button, passing `skipped` of this screen's own.
fn tab_to_button(tab: BrowserTab, screen: Screen, skipped: Int) {
  var passed = 0
  for _ in 0..30 {
    if tab.count(css("{screen.buttons}:focus")) == 1 {
      if passed == skipped { return }
      passed += 1
    }

    tab.press("tab")
  }

  panic("Tab doesn't reach every button")
}

test "no button drops the tower, even if keys press it again and again" {
  set_time_limit(120s)
  (screen, first) = (each(Screen.all), each("space", "enter"))
  tab = open_game()
  go_to(tab, screen)
  buttons = tab.count(css(screen.buttons))
  expect buttons > 0
  for i in 0..buttons {
    if i > 0 { go_to(tab, screen) }
    tab_to_button(tab, screen, i)
    for key in [first, "space", "enter"] {
      tab.press(key)
      expect not has_just_dropped(tab)
      wait(150ms)
    }
  }
}

test "the keys are the game's again half a second after one has pressed a button" {
  (first, second) = (each("space", "enter"), each("space", "enter"))
  (held, pause) = (each(0ms, 700ms), each(0ms, 450ms, 550ms))
  tab = open_game()
  tab.focus("Start again")
  tab.key_down(first)
  wait(held)
  tab.key_up(first)
  wait(pause)
  tab.key_down(second)

  // Enter presses a button as it goes down, and Space as it comes up.
  since_press = if first == "enter" { held + pause } else { pause }
  expect has_just_dropped(tab) == (since_press > 500ms)

  // One that was ignored isn't made up for as it comes up, or afterward.
  tab.key_up(second)
  wait(600ms)
  expect has_just_dropped(tab) == (since_press > 500ms)
}

test "a Space that reaches the game with nothing focused waits out the half second too" {
  pause = each(150ms, 550ms)
  tab = open_game()
  go_to(tab, :unsaved)
  tab.press_in("Dismiss", "enter")
  expect not tab.is_focused("Drop the tower")
  wait(pause)
  tab.press("space")
  expect has_just_dropped(tab) == (pause > 500ms)
}

test "a key drops the tower at once after R, Escape or a pointer's press on a button" {
  set_time_limit(120s)
  (before, key) = (each("r", "escape", "click", "tap"), each("space", "enter"))
  tab = open_game()
  if before == "escape" { tab.press("l") }
  match before {
    "click" => tab.click("Start again")
    "tap" => tab.tap("Start again")
    else => tab.press(before)
  }

  tab.key_down(key)
  expect has_just_dropped(tab)
}

test "a click drops the tower at once after a key has pressed a button" {
  tab = open_game()
  tab.press_in("Start again", "enter")
  tab.click("Drop the tower")
  expect has_just_dropped(tab)
}
