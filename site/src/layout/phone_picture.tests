// What covers what, and what's in sight, as Chromium lays the picture out on a phone.
import test_tabs { BoundingBox, BrowserTab, css, wait }
import ../helpers/banquet_places { clean_plate }
import ../helpers/player { drop_at, drop_when, open_round, turtle_of, turtles_of, wait_for_turn }

with test_tabs

// No part of any of the top turtles is over the weight of the one below it.
fn expect_weights_clear(tab: BrowserTab, standing: Int) {
  boxes = tab.bounding_boxes(css(".turtle, .weight")).reversed()
  for rank in 0..standing {
    // The top sixth of a line of text is empty, above its digits.
    (body, line) = (boxes[2 * rank + 1], boxes[2 * rank + 2])
    expect not body.overlaps(BoundingBox { ..line, y: line.y + line.height / 6.0 })
  }
}

// All that's selected is inside the window, between the toolbar and what's at the bottom.
fn expect_in_sight(tab: BrowserTab, selector: Str, above: Str) {
  (toolbar, floor) = (tab.bounding_box(css("header")), tab.bounding_box(css(above)).y)
  boxes = tab.bounding_boxes(css(selector))
  expect not boxes.is_empty()
  for box in boxes {
    expect 0.0 <= box.x and box.x + box.width <= 390.0
    expect toolbar.height <= box.y and box.y + box.height <= floor
  }
}

test "Iceberg's picture is clear on a phone, with the third drop on the stripes" {
  set_time_limit(600s)
  tab = open_round("Iceberg", window: (390, 800))
  expect_weights_clear(tab, standing: 1)
  var drops = 0
  while tab.count(css(".result")) == 0 {
    tab.set_frame_rate(30)
    drop_when(tab, if drops == 2 { "shaky" } else { "firm" })
    drops += 1
    wait(300ms)
    expect_weights_clear(tab, standing: drops)
    wait_for_turn(tab)
  }

  expect tab.is_visible("One bite too many")
  expect_in_sight(tab, turtle_of(drops), above: ".result")
  for _ in 0..10 {
    fallers = tab.bounding_boxes(css(".turtle:has(.canopy)"))
    expect fallers.size == 3 and fallers.all(box => box.x + box.width <= 390.0)
    wait(300ms)
  }
}

test "the whole banquet's picture is clear on a phone" {
  set_time_limit(600s)
  tab = open_round("Banquet", window: (390, 800))
  expect_weights_clear(tab, standing: 1)
  for i, place in clean_plate {
    for selector in [".prize", turtles_of(0, i + 1)] {
      expect_in_sight(tab, selector, above: ".advice")
    }

    drop_at(tab, place)
    wait_for_turn(tab)
  }

  expect tab.is_visible("A clean plate!")
  expect_weights_clear(tab, standing: 14)
  expect_in_sight(tab, ".turtle", above: ".result")
}
