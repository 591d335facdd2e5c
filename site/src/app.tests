import test_tabs { becomes_true, css, wait }
import ./helpers/player { choose, drop_when, open_game, place_of, reach_lettuce }

with test_tabs

test "one tiny turtle hangs on the plumb line, and the rest wait their turn" {
  tab = open_game()
  expect tab.texts(css(".weight")) == ["330", "150", "68", "31", "14", "8", "4"]
  expect place_of(tab, 0).0 == 0.0
  expect place_of(tab, 0).1 > place_of(tab, 1).1 + 15.0
}

test "a drop on the tip of the first flat leans the top turtle out by two thirds of it" {
  tab = open_game()
  drop_when(tab, "firm")
  wait(2s)
  expect place_of(tab, 0).0.is_near(8.0, 0.001)
  expect place_of(tab, 1).0.is_near(-4.0, 0.001)
}

test "a miss throws the tower into the void, and leaves the turtle that it missed" {
  tab = open_game()
  drop_when(tab, "firm")
  drop_when(tab, "off")
  wait(500ms)
  missed = place_of(tab, 2)
  wait(4s)
  expect place_of(tab, 2) == missed
  expect place_of(tab, 0).1 < 0.0 and place_of(tab, 1).1 < 0.0
  expect tab.count(css(".canopy")) == 2
}

test "a drop says how much it gained, and is perfect only on the very tip" {
  tab = open_game()
  drop_when(tab, "firm")
  wait(500ms)
  expect tab.texts(css(".landing")) == ["Perfect! +8 cm"]

  // This one is taken 10 behind the line, and the turtle is 14 of the tower's 26.
  expect becomes_true(10s, () => tab.count(css(".plumb")) == 1 and place_of(tab, 2).0 > -11.0)
  tab.press("space")
  wait(500ms)
  expect tab.texts(css(".landing")) == ["+5 cm"]
}

test "a drop that loses ground says so, and so does a shaky one" {
  tab = open_game()
  choose(tab, "Butterhead")

  // The first turtle turns 6.7 past the line. It's taken at 6, and is 8 of the tower's 12.
  expect becomes_true(10s, () => place_of(tab, 1).0 > 6.0)
  tab.press("space")
  wait(500ms)
  expect tab.texts(css(".landing")) == ["−4 cm"]
  expect tab.texts(css(".gap")) == ["51 cm to go"]

  // This one is taken 15 behind the line, and is 14 of the tower's 26.
  drop_when(tab, "shaky")
  wait(500ms)
  expect tab.texts(css(".landing")) == ["Shaky! +8 cm"]
}

test "the last drop carries the top turtle's mouth to the lettuce, and it takes it" {
  set_time_limit(120s)
  tab = open_game()
  reach_lettuce(tab)
  expect tab.count(css(".prize")) == 1 and tab.count(css(".mouthful")) == 0
  wait(2s)
  expect place_of(tab, 0).0.is_near(38.0, 0.001)
  expect tab.count(css(".prize")) == 0 and tab.count(css(".mouthful")) == 1
}

test "pressing things at random breaks nothing" {
  set_time_limit(120s)
  tab = open_game()
  for _ in 0..4 {
    tab.run_random_steps(15)
    wait(1s)
  }
}

test "the turtle is where it was left when the player comes back to the tab" {
  tab = open_game()
  wait(300ms)
  left_at = place_of(tab, 1).0
  tab.hide()
  wait(1s)
  tab.show()
  wait(100ms)
  expect left_at < place_of(tab, 1).0 < left_at + 4.0
}
