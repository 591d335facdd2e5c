import test_tabs { css, wait }
import ./helpers/gestures {
  Gesture, Pointer, keyless_gestures, make, middle_of, press_point, put_down,
}
import ./helpers/player { open_game, wait_for }
import ./helpers/screens { Screen, go_to, has_just_dropped }

with test_tabs

test "a slow double press on Try again doesn't lose the new round, and a later press drops" {
  set_time_limit(120s)
  (held, pause) = each((300ms, 250ms), (2s, 250ms), (300ms, 600ms))
  tab = open_game()
  go_to(tab, :lost)
  (x, y) = middle_of(tab.bounding_box("Try again"))
  press_point(tab, :mouse, x, y, held: held)
  wait(pause)
  expect tab.is_visible("6 turtles left") and not has_just_dropped(tab)
  put_down(tab, :mouse, x, y)
  expect has_just_dropped(tab) == (pause > 500ms)
}

test "a slow double tap on Banquet, or on the help's Close, drops nothing" {
  set_time_limit(120s)
  (screen, button, left) = each(
    (Screen.menu, css(".dish", showing: "Banquet"), "14 turtles left"),
    (Screen.help, css("dialog button"), "6 turtles left"),
  )
  tab = open_game()
  go_to(tab, screen)
  (x, y) = middle_of(tab.bounding_box(button))
  press_point(tab, :finger, x, y, held: 300ms)
  wait(250ms)
  press_point(tab, :finger, x, y)
  expect tab.is_visible(left) and not has_just_dropped(tab)
}

test "a screen reader's second bare click on Try again drops nothing" {
  tab = open_game()
  go_to(tab, :lost)
  tab.fire_event("Try again", "click")
  wait(150ms)
  tab.fire_event("Drop the tower", "click")
  expect not has_just_dropped(tab)
}

test "no button drops the tower, even if it's pressed twice, however long it's held" {
  set_time_limit(120s)
  (screen, pointer, held) = (each(Screen.all), each(Pointer.all), each(0ms, 600ms))
  tab = open_game()
  go_to(tab, screen)
  for i, button in tab.bounding_boxes(css(screen.buttons)) {
    if i > 0 { go_to(tab, screen) }
    (x, y) = middle_of(button)
    for _ in 0..2 {
      press_point(tab, pointer, x, y, held: held)
      expect not has_just_dropped(tab)
      wait(150ms)
    }
  }
}

test "a second press outside a dialog is for the game only half a second after the first let go" {
  set_time_limit(120s)
  (pointer, held, pause) = (each(Pointer.all), each(0ms, 300ms, 2s), each(50ms, 400ms, 600ms))
  tab = open_game()
  tab.press("l")
  press_point(tab, pointer, 100.0, 400.0, held: held)
  expect tab.count(css("dialog")) == 0 and not has_just_dropped(tab)
  wait(pause)
  press_point(tab, pointer, 100.0, 400.0)
  expect has_just_dropped(tab) == (pause > 500ms)
}

test "a press that's ignored doesn't put off the one that counts, wherever it lets go" {
  set_time_limit(120s)
  tab = open_game()
  tab.click("Start again")
  wait(400ms)
  make(tab, each(keyless_gestures))
  wait(200ms)
  expect not has_just_dropped(tab)
  put_down(tab, :mouse, 600.0, 400.0)
  expect has_just_dropped(tab)
}

test "a finger that rests on a button doesn't keep another from the game" {
  tab = open_game()
  tab.finger_down("Start again", 15.0, 15.0)
  wait(600ms)
  tab.finger_down("Drop the tower", 600.0, 400.0, finger: 2)
  expect has_just_dropped(tab)
}

test "each gesture makes one drop, however the one before it ended" {
  set_time_limit(120s)
  (first, second) = (each(keyless_gestures), each(Gesture.click, :tap, :bare_click))
  tab = open_game()
  for (gesture, left) in [(first, 5), (second, 4)] {
    wait_for(tab, "firm")
    make(tab, gesture)
    expect tab.texts(css(".left")) == ["{left} turtles left"]
  }
}

test "each gesture waits out the half second after a click or a tap on a button" {
  set_time_limit(120s)
  (first, pause) = (each(Gesture.click, :tap, :bare_click), each(400ms, 600ms))

  // A bare click on a button may look like a key's, and a pointer needn't wait after that.
  second = if first == :bare_click { first } else { each(keyless_gestures) }
  tab = open_game()
  make(tab, first, target: "Start again")
  wait(pause)
  make(tab, second)
  expect has_just_dropped(tab) == (pause > 500ms)
}
