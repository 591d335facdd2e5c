// The card and the dialogs can be read, even in a window that's too small to be supported.
import test_tabs { BrowserTab, css, wait }
import ../helpers/player { choose, drop_when, open_game, read_card }
import ../helpers/windows { readable_windows }

with test_tabs

// In each window, both the start and the end of what a panel holds can be scrolled into sight.
fn expect_all_in_reach(tab: BrowserTab, panel: Str, parts: Str) {
  for (width, height) in readable_windows {
    tab.resize(width, height)
    expect not tab.overflows_horizontally(css(panel))

    tab.scroll_by(css(panel), 0.0, -2000.0)
    wait(100ms)
    first = tab.bounding_boxes(css("{panel} {parts}"))[0]

    // This step fails if a button is drawn over the title.
    tab.point_at(css("{panel} h2"), 0.25 * first.width, 0.5 * first.height)
    tab.scroll_by(css(panel), 0.0, 2000.0)
    wait(100ms)
    last = tab.bounding_boxes(css("{panel} {parts}")).reversed()[0]
    for y in [first.y, last.y + last.height] { expect 0.0 <= y <= F64(height) }
    for part in [first, last] { expect 0.0 <= part.x and part.x + part.width <= F64(width) }
  }
}

test "all of the tallest card and of the shortest can be read in any window" {
  set_time_limit(120s)
  (footing, drops, title) =
    each(("shaky", 5, "One bite too many"), ("off", 1, "Turtles overboard!"))
  tab = open_game()
  choose(tab, "Butterhead")
  for _ in 0..drops { drop_when(tab, footing) }
  expect read_card(tab)[0] == title
  expect_all_in_reach(tab, ".result", ":is(h2, button)")
}

test "all of each dialog can be read in any window" {
  set_time_limit(120s)
  tab = open_game()
  tab.press(each("l", "?"))
  expect_all_in_reach(tab, "dialog", ":is(h2, p, button, kbd)")
}
