import test_tabs { BrowserTab, css, wait }
import ./helpers/player {
  choose, drop_when, open_game, place_by_selector, place_of, turtle_of, wait_for,
}
import ./garden

with test_tabs

fn measure(tab: BrowserTab, selector: Str, attribute: Str) -> F64 {
  tab.attribute(css(selector), attribute)?.to_float() else panic("{selector} has no {attribute}")
}

test "the walker's flat is drawn at its true width, with stripes where the lettuce would tip it" {
  tab = open_game()
  expect tab.count(css(".shaky-part")) == 0

  // Its flat reaches 12 each way. A lettuce of 1, held 15 ahead of a turtle of 4, moves it by 3.
  choose(tab, "Butterhead")
  expect (measure(tab, ".firm-part", "x"), measure(tab, ".firm-part", "width")) == (-12.0, 24.0)
  expect (measure(tab, ".shaky-part", "x"), measure(tab, ".shaky-part", "width")) == (9.0, 3.0)

  wait_for(tab, "shaky")
  expect -13.0 < place_of(tab, 1).0 <= -12.0
  wait_for(tab, "firm")
  expect -10.0 < place_of(tab, 1).0 <= -9.0
}

// By how much an element's own transform enlarges it.
fn scale_of(tab: BrowserTab, selector: Str) -> F64 {
  (_, rest) = (tab.attribute(css(selector), "transform") else "").cut_text("scale(")
  (number, _) = (rest else "").cut(')')
  number.to_float() else panic("{selector} has no scale")
}

test "every breed's flat is drawn as wide as the rules have it" {
  tab = open_game()
  choose(tab, "Iceberg")
  for rank, turtle in garden.lettuces[5].level().turtles {
    drawn = turtle_of(rank)
    (scale, half_flat) = (scale_of(tab, drawn), F64(turtle.half_flat))
    expect (measure(tab, "{drawn} .flat", "x") * scale).is_near(-half_flat, 0.001)
    expect (measure(tab, "{drawn} .flat", "width") * scale).is_near(2.0 * half_flat, 0.001)
  }
}

test "the green covers each walker's flat, and the tower and the lettuce stay in sight" {
  set_time_limit(120s)
  tab = open_game()
  choose(tab, "Iceberg")

  // These are a pancake, a box turtle, a snapper and a dome.
  for i, half_flat in [13.0, 15.0, 16.0, 15.0] {
    wait_for(tab, "firm")
    walker = turtle_of(i + 1)
    scale = scale_of(tab, walker) * scale_of(tab, "{walker} g:has(> .firm-part)")
    expect (measure(tab, "{walker} .firm-part", "width") * scale).is_near(2.0 * half_flat, 0.001)

    box = (tab.attribute(css(".stage"), "viewBox") else "").split(' ').list()
    [left, top, width, _] = box.map(part => part.to_float() else 0.0) else panic("that's no box")
    for (x, height) in [place_of(tab, 0), place_by_selector(tab, ".prize")] {
      expect left + 15.0 < x < left + width - 10.0 and height + 15.0 < -top
    }

    tab.press("space")
  }
}

test "the stripes are drawn afresh for each turtle, and the bob is shaky over them" {
  set_time_limit(120s)
  tab = open_game()
  choose(tab, "Butterhead")
  drop_when(tab, "shaky")
  wait_for(tab, "shaky")

  // Turtles of 4 and 8, at 0 and -12, balance at -8. With the lettuce, that's (15 - 96) / 13.
  length = 8.0 - 81.0 / 13.0
  expect (measure(tab, ".firm-part", "x"), measure(tab, ".firm-part", "width")) == (-15.0, 30.0)
  expect measure(tab, ".shaky-part", "width").is_near(length, 0.001)
  expect measure(tab, ".shaky-part", "x").is_near(15.0 - length, 0.001)
  expect -16.0 < place_of(tab, 2).0 <= -15.0
  wait_for(tab, "firm")
  expect -14.0 < place_of(tab, 2).0 <= -13.0
}

test "the flat on the screen is under the bob just when the bob lights up" {
  set_time_limit(120s)
  tab = open_game()
  for footing in ["off", "firm"] {
    wait_for(tab, footing)
    wait(200ms)
    (flat, bob) = (tab.bounding_box(css(".firm-part")), tab.bounding_box(css(".bob")))
    expect (flat.x < bob.x + bob.width / 2.0 < flat.x + flat.width) == (footing == "firm")
  }
}

test "the lettuce hangs a bite away from where the top turtle has to get to" {
  tab = open_game()
  drop_when(tab, "firm")
  wait(2s)

  // That's 38 of lean, 15 to the mouth, and 7.5 to the lettuce's middle.
  y = -place_of(tab, 0).1 - 3.0
  expect tab.attribute(css(".prize"), "transform") == "translate(60.5 {y})"
}

test "a collapse is marked at the front corner of the flat that was missed" {
  tab = open_game()
  tab.press("space")
  wait(500ms)

  // The turtle is drawn at 1.5 times the usual size, and its back is 13.2 from the ground.
  expect measure(tab, "{turtle_of(1)} .flat", "width") * 1.5 == 24.0
  (x, height) = place_by_selector(tab, ".crack")
  expect x == place_of(tab, 1).0 + 12.0 and height.is_near(13.2, 0.001)
}
