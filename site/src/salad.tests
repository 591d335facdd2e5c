import test_tabs { BrowserTab, css, wait }
import ./player { choose, drop_when, open_game, read_result, stars_shown }

with test_tabs

const notice = "A new day, a new salad."

// A hidden tab has no frames, so the round stands still and the wait is quick.
fn leave_for(tab: BrowserTab, time: Duration) {
  tab.hide()
  wait(time)
  tab.show()
}

fn gap_and_notices(tab: BrowserTab) -> List<Text> { tab.texts(css(".gap, .toast")) }

fn win(tab: BrowserTab) {
  while tab.texts(css(".gap")) != ["Reached!"] { drop_when(tab, "firm") }
  expect read_result(tab)[0] == "Lunch is served!"
}

test "R on the next day brings that day's salad, whose stars the menu shows" {
  set_time_limit(120s)
  tab = open_game()
  choose(tab, "Daily salad")
  expect gap_and_notices(tab) == ["74 cm to go"]
  tab.press("r")
  expect gap_and_notices(tab) == ["74 cm to go"]

  leave_for(tab, 24h)
  tab.press("r")
  expect gap_and_notices(tab) == ["70 cm to go", notice]
  win(tab)
  expect not tab.is_visible(notice)
  expect stars_shown(tab) == [0, 0, 0, 0, 0, 0, 3]
  expect tab.stored(:local, "records") == `{"stars":{"daily-2027-03-02":3}}`
}

test "a menu that was opened before midnight serves the new day's salad" {
  tab = open_game()
  tab.press("l")
  wait(24h)
  tab.click(css(".dish strong", text: "Daily salad"))
  expect gap_and_notices(tab) == ["70 cm to go"]
}

test "a salad that's won after midnight keeps its date, and Play again brings the new one" {
  set_time_limit(120s)
  tab = open_game()
  choose(tab, "Daily salad")
  leave_for(tab, 24h)
  expect gap_and_notices(tab) == ["74 cm to go"]
  win(tab)
  expect tab.stored(:local, "records") == `{"stars":{"daily-2027-03-01":3}}`
  tab.click("Copy my result")
  expect tab.copied()?.lines().first() == "Turtles from Below: Daily salad of 2027-03-01"

  wait(3s)
  tab.click("Play again")
  expect gap_and_notices(tab) == ["70 cm to go", notice]
}
