// Which clicks, taps and keys drop the tower: first single presses, then a pointer's double
// presses, and then a key's.
import test_tabs { BrowserTab, css, wait }
import ./helpers/gestures {
  Gesture, Pointer, keyless_gestures, make, middle_of, press_point, put_down,
}
import ./helpers/player { drop_when, lose, open_game, read_card, wait_for, win }
import ./helpers/screens { Screen, go_to, has_just_dropped }

with test_tabs

test "the tower drops as the pointer goes down, and not again when it comes up" {
  tab = open_game()
  wait_for(tab, "firm")
  tab.point_at("Drop the tower", 200.0, 300.0)
  tab.pointer_down()
  expect tab.count(css(".plumb")) == 0
  wait_for(tab, "off")
  tab.pointer_up()
  expect tab.count(css(".plumb")) == 1
}

test "a right click doesn't drop the tower, and a screen reader's bare click does" {
  tab = open_game()
  tab.right_click("Drop the tower")
  expect tab.count(css(".plumb")) == 1
  tab.fire_event("Drop the tower", "click")
  expect tab.count(css(".plumb")) == 0
}

test "a bare click drops the tower after a press that slid off onto the toolbar" {
  tab = open_game()
  wait_for(tab, "firm")
  tab.drag("Drop the tower", "Sound")
  wait_for(tab, "firm")
  tab.fire_event("Drop the tower", "click")
  expect tab.is_visible("4 turtles left")
}

test "each gesture makes one drop, however the one before it ended" {
  set_time_limit(120s)
  (first, second) = (each(keyless_gestures), each(Gesture.click, :tap, :bare_click))
  tab = open_game()
  for (gesture, left) in [(first, 5), (second, 4)] {
    wait_for(tab, "firm")
    make(tab, gesture)
    expect tab.texts(css(".left")) == ["{left} turtles left"]
  }
}

test "Space on a button in the toolbar presses that, and doesn't drop the tower" {
  tab = open_game()
  wait_for(tab, "firm")
  tab.focus("Sound")
  tab.press("space")
  expect tab.attribute("Sound", "aria-pressed") == "true" and tab.is_visible("6 turtles left")
}

test "a key that's held down drops once, and doesn't skip the card" {
  key = each("space", "enter")
  tab = open_game()
  wait_for(tab, "firm")
  tab.key_down(key)
  wait_for(tab, "off")
  tab.key_repeat(key)
  expect tab.count(css(".plumb")) == 1
  tab.key_up(key)

  tab.key_down(key)
  wait(2s)
  tab.key_repeat(key)
  tab.key_up(key)
  expect tab.is_visible("Turtles overboard!")
}

test "Space finds its way back to the game when nothing has the focus" {
  tab = open_game()
  tab.press("space")
  wait(2s)
  tab.click(css("#verdict"))
  expect not tab.is_focused("Try again")
  tab.press("space")
  expect tab.is_focused("Try again")
}

test "a double click on Try again starts a round, and doesn't lose it" {
  tab = open_game()
  tab.press("space")
  wait(2s)
  card_button = tab.bounding_box(css("#carry-on"))
  for _ in 0..2 {
    tab.point_at(css("main"), card_button.x + 20.0, card_button.y + 20.0)
    tab.pointer_down()
    tab.pointer_up()
    wait(150ms)
  }

  wait(2s)
  expect tab.texts(css(".result h2")).is_empty()
  expect tab.count(css(".plumb")) == 1
}

test "a slow double press on Try again doesn't lose the new round, and a later press drops" {
  set_time_limit(120s)
  (held, pause) = each((300ms, 250ms), (2s, 250ms), (300ms, 600ms))
  tab = open_game()
  go_to(tab, :lost)
  (x, y) = middle_of(tab.bounding_box("Try again"))
  press_point(tab, :mouse, x, y, held: held)
  wait(pause)
  expect tab.is_visible("6 turtles left") and not has_just_dropped(tab)
  put_down(tab, :mouse, x, y)
  expect has_just_dropped(tab) == (pause > 500ms)
}

test "a slow double tap on Banquet, or on the help's Close, drops nothing" {
  set_time_limit(120s)
  (screen, button, left) = each(
    (Screen.menu, css(".dish", showing: "Banquet"), "14 turtles left"),
    (Screen.help, css("dialog button"), "6 turtles left"),
  )
  tab = open_game()
  go_to(tab, screen)
  (x, y) = middle_of(tab.bounding_box(button))
  press_point(tab, :finger, x, y, held: 300ms)
  wait(250ms)
  press_point(tab, :finger, x, y)
  expect tab.is_visible(left) and not has_just_dropped(tab)
}

test "a screen reader's second bare click on Try again drops nothing" {
  tab = open_game()
  go_to(tab, :lost)
  tab.fire_event("Try again", "click")
  wait(150ms)
  tab.fire_event("Drop the tower", "click")
  expect not has_just_dropped(tab)
}

test "no button drops the tower, even if it's pressed twice, however long it's held" {
  set_time_limit(120s)
  (screen, pointer, held) = (each(Screen.all), each(Pointer.all), each(0ms, 600ms))
  tab = open_game()
  go_to(tab, screen)
  for i, button in tab.bounding_boxes(css(screen.buttons)) {
    if i > 0 { go_to(tab, screen) }
    (x, y) = middle_of(button)
    for _ in 0..2 {
      press_point(tab, pointer, x, y, held: held)
      expect not has_just_dropped(tab)
      wait(150ms)
    }
  }
}

test "a second press outside a dialog is for the game only half a second after the first let go" {
  set_time_limit(120s)
  (pointer, held, pause) = (each(Pointer.all), each(0ms, 300ms, 2s), each(50ms, 400ms, 600ms))
  tab = open_game()
  tab.press("l")
  press_point(tab, pointer, 100.0, 400.0, held: held)
  expect tab.count(css("dialog")) == 0 and not has_just_dropped(tab)
  wait(pause)
  press_point(tab, pointer, 100.0, 400.0)
  expect has_just_dropped(tab) == (pause > 500ms)
}

test "a press that's ignored doesn't put off the one that counts, wherever it lets go" {
  set_time_limit(120s)
  tab = open_game()
  tab.click("Start again")
  wait(400ms)
  make(tab, each(keyless_gestures))
  wait(200ms)
  expect not has_just_dropped(tab)
  put_down(tab, :mouse, 600.0, 400.0)
  expect has_just_dropped(tab)
}

test "a finger that rests on a button doesn't keep another from the game" {
  tab = open_game()
  tab.finger_down("Start again", 15.0, 15.0)
  wait(600ms)
  tab.finger_down("Drop the tower", 600.0, 400.0, finger: 2)
  expect has_just_dropped(tab)
}

test "each gesture waits out the half second after a click or a tap on a button" {
  set_time_limit(120s)
  (first, pause) = (each(Gesture.click, :tap, :bare_click), each(400ms, 600ms))

  // A bare click on a button may look like a key's, and a pointer needn't wait after that.
  second = if first == :bare_click { first } else { each(keyless_gestures) }
  tab = open_game()
  make(tab, first, target: "Start again")
  wait(pause)
  make(tab, second)
  expect has_just_dropped(tab) == (pause > 500ms)
}

fn press_twice(tab: BrowserTab, key: Str) {
  tab.press(key)
  wait(150ms)
  tab.press(key)
}

// What the page shows three seconds on, which is long enough for a miss to have brought its card.
fn round_shown(tab: BrowserTab) -> List<Text> {
  wait(3s)
  tab.texts(css(".chooser, .gauge span, .result h2"))
}

test "a second Space on Try again doesn't lose the new round" {
  tab = open_game()
  lose(tab)
  press_twice(tab, "space")
  expect round_shown(tab) == ["Little Gem", "6 turtles left", "38 cm to go"]
}

test "a Space that's ignored doesn't put off the one that counts" {
  tab = open_game()
  lose(tab)
  tab.press("space")
  wait(400ms)
  tab.press("space")
  wait(200ms)
  expect tab.count(css(".plumb")) == 1
  tab.key_down("space")
  expect tab.count(css(".plumb")) == 0
  expect read_card(tab)[0] == "Turtles overboard!"
}

test "a second Space on Next, or a second Enter in the menu, doesn't lose the new round" {
  set_time_limit(120s)
  tab = open_game()
  win(tab)
  expect tab.is_focused("Next: Butterhead")
  press_twice(tab, "space")
  expect round_shown(tab) == ["Butterhead", "7 turtles left", "47 cm to go"]

  drop_when(tab, "firm")
  tab.press("l")
  press_twice(tab, "enter")
  expect round_shown(tab) == ["Butterhead", "7 turtles left", "47 cm to go"]
}

// Tabs from button to button, passing `skipped` of this screen's own.
fn tab_to_button(tab: BrowserTab, screen: Screen, skipped: Int) {
  var passed = 0
  for _ in 0..30 {
    if tab.count(css("{screen.buttons}:focus")) == 1 {
      if passed == skipped { return }
      passed += 1
    }

    tab.press("tab")
  }

  panic("Tab doesn't reach every button")
}

test "no button drops the tower, even if keys press it again and again" {
  set_time_limit(120s)
  (screen, first) = (each(Screen.all), each("space", "enter"))
  tab = open_game()
  go_to(tab, screen)
  buttons = tab.count(css(screen.buttons))
  expect buttons > 0
  for i in 0..buttons {
    if i > 0 { go_to(tab, screen) }
    tab_to_button(tab, screen, i)
    for key in [first, "space", "enter"] {
      tab.press(key)
      expect not has_just_dropped(tab)
      wait(150ms)
    }
  }
}

test "the keys are the game's again half a second after one has pressed a button" {
  (first, second) = (each("space", "enter"), each("space", "enter"))
  (held, pause) = (each(0ms, 700ms), each(0ms, 450ms, 550ms))
  tab = open_game()
  tab.focus("Start again")
  tab.key_down(first)
  wait(held)
  tab.key_up(first)
  wait(pause)
  tab.key_down(second)

  // Enter presses a button as it goes down, and Space as it comes up.
  since_press = if first == "enter" { held + pause } else { pause }
  expect has_just_dropped(tab) == (since_press > 500ms)

  // One that was ignored isn't made up for as it comes up, or afterward.
  tab.key_up(second)
  wait(600ms)
  expect has_just_dropped(tab) == (since_press > 500ms)
}

test "a Space that reaches the game with nothing focused waits out the half second too" {
  pause = each(150ms, 550ms)
  tab = open_game()
  go_to(tab, :unsaved)
  tab.press_in("Dismiss", "enter")
  expect not tab.is_focused("Drop the tower")
  wait(pause)
  tab.press("space")
  expect has_just_dropped(tab) == (pause > 500ms)
}

test "a key drops the tower at once after R, Escape or a pointer's press on a button" {
  set_time_limit(120s)
  (before, key) = (each("r", "escape", "click", "tap"), each("space", "enter"))
  tab = open_game()
  if before == "escape" { tab.press("l") }
  match before {
    "click" => tab.click("Start again")
    "tap" => tab.tap("Start again")
    else => tab.press(before)
  }

  tab.key_down(key)
  expect has_just_dropped(tab)
}

test "a click drops the tower at once after a key has pressed a button" {
  tab = open_game()
  tab.press_in("Start again", "enter")
  tab.click("Drop the tower")
  expect has_just_dropped(tab)
}
