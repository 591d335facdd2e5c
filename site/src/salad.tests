// Which daily salad the page serves, and the date that its stars go to.
import test_tabs { BrowserTab, css, open_blank_tab, wait }
import time { Date }
import ./helpers/player { choose, lose, open_game, open_with, reach_lettuce, stars_shown, win }
import ./garden

with test_tabs

const notice = "A new day, a new salad."

// A hidden tab has no frames, so the round stands still and the wait is quick.
fn leave_for(tab: BrowserTab, time: Duration) {
  tab.hide()
  wait(time)
  tab.show()
}

fn gap_and_notices(tab: BrowserTab) -> List<Text> { tab.texts(css(".gap, .toast > :not(button)")) }

test "R on the next day brings that day's salad, whose stars the menu shows" {
  set_time_limit(120s)
  tab = open_game()
  choose(tab, "Daily salad")
  expect gap_and_notices(tab) == ["74 cm to go"]
  tab.press("r")
  expect gap_and_notices(tab) == ["74 cm to go"]

  leave_for(tab, 24h)
  tab.press("r")
  expect gap_and_notices(tab) == ["70 cm to go", notice]
  win(tab)
  expect not tab.is_visible(notice)
  expect stars_shown(tab) == [0, 0, 0, 0, 0, 0, 3]
  expect tab.stored(:local, "records") == `{"stars":{"daily-2027-03-02":3}}`
}

test "a menu that was opened before midnight serves the new day's salad" {
  tab = open_game()
  tab.press("l")
  wait(24h)
  tab.click(css(".dish strong", text: "Daily salad"))
  expect gap_and_notices(tab) == ["70 cm to go"]
}

test "a menu keeps its salad's figures past midnight, until it's opened again" {
  tab = open_game()
  salad = css(".dish", showing: "Daily salad")
  tab.press("l")
  expect tab.texts(salad) == ["Daily salad 74 cm, weighs 1"]
  wait(24h)
  expect tab.texts(salad) == ["Daily salad 74 cm, weighs 1"]
  tab.press("escape")
  tab.press("l")
  expect tab.texts(salad) == ["Daily salad 70 cm, weighs 2"]
}

test "a salad that's won after midnight keeps its date, and Play again brings the new one" {
  set_time_limit(120s)
  tab = open_game()
  choose(tab, "Daily salad")
  leave_for(tab, 24h)
  expect gap_and_notices(tab) == ["74 cm to go"]
  win(tab)
  expect tab.stored(:local, "records") == `{"stars":{"daily-2027-03-01":3}}`
  tab.click("Copy my result")
  expect tab.copied()?.lines().first() == "Turtles from Below: Daily salad of 2027-03-01"

  wait(3s)
  tab.click("Play again")
  expect gap_and_notices(tab) == ["70 cm to go", notice]
}

type Way = key | start_again | try_again | play_again | open_menu | new_menu

// Starts a round in this way, having got ready for it and then been away for a time.
fn start_after(tab: BrowserTab, way: Way, away: Duration) {
  match way {
    :try_again => lose(tab)
    :play_again => win(tab)
    :open_menu => tab.press("l")
    :key | :start_again | :new_menu => {}
  }

  leave_for(tab, away)
  match way {
    :key => tab.press("r")
    :start_again => tab.click("Start again")
    :try_again => tab.click("Try again")
    :play_again => tab.click("Play again")
    :open_menu => tab.click(css(".dish strong", text: "Daily salad"))
    :new_menu => choose(tab, "Daily salad")
  }
}

test "however a salad's round starts, it has the salad of the player's date at that moment" {
  set_time_limit(120s)
  way = each(Way.all)

  // A test begins at 09:00 UTC on 1 March, which is 23:00 the day before in Honolulu.
  (zone, away, date, is_new_day) = each(
    ("Pacific/Honolulu", 58m, "2027-02-28", false),
    ("Pacific/Honolulu", 1h, "2027-03-01", true),
    ("America/New_York", 16h, "2027-03-01", false),
    ("Asia/Tokyo", 31h, "2027-03-03", true),
  )
  tab = open_game(zone: zone)
  choose(tab, "Daily salad")
  start_after(tab, way, away)

  level = garden.daily(Date.parse(date) else panic("that isn't a date")).level()
  expect tab.texts(css(".weight")).reversed()
    == level.turtles.map(turtle => turtle.weight.with_commas())
  expect tab.texts(css(".gap")) == ["{level.distance} cm to go"]
  expect tab.is_visible(notice) == (is_new_day and way is not :open_menu | :new_menu)
}

test "a lettuce in the garden is the same the next day, and brings no notice" {
  set_time_limit(120s)
  tab = open_game()
  start_after(tab, each(Way.key, :start_again, :try_again, :play_again), 24h)
  expect tab.texts(css(".chooser, .gap, .toast")) == ["Little Gem", "38 cm to go"]
}

test "the notice comes once, however often the player starts again" {
  tab = open_game()
  choose(tab, "Daily salad")
  start_after(tab, :key, 24h)
  tab.press("r")
  expect gap_and_notices(tab) == ["70 cm to go", notice]
}

test "a salad's stars are those of the player's own date, and not of the day before" {
  // A test begins at 09:00 UTC on 1 March, when it's still 28 February in Honolulu.
  (zone, stars) = each(("Europe/London", 1), ("Pacific/Honolulu", 2))
  tab = open_blank_tab()
  tab.store(:local, "records", `{"stars": {"daily-2027-02-28": 2, "daily-2027-03-01": 1}}`)
  tab.set_time_zone(zone)
  tab.visit("/")
  expect stars_shown(tab) == [0, 0, 0, 0, 0, 0, stars]
}

test "a page that's left open overnight offers the new day's salad" {
  tab = open_with(`{"stars": {"daily-2027-03-01": 3}}`)
  expect stars_shown(tab)[6] == 3

  // No frames run while the help is open.
  tab.press("?")
  wait(24h)
  tab.press("escape")
  expect stars_shown(tab)[6] == 0
}

test "the browser makes the same salad as the rules do anywhere else" {
  tab = open_game()
  choose(tab, "Daily salad")
  level = garden.daily(Date.parse("2027-03-01") else panic("that isn't a date")).level()
  expect tab.texts(css(".weight")).reversed()
    == level.turtles.map(turtle => turtle.weight.with_commas())
  expect tab.texts(css(".gap")) == ["{level.distance} cm to go"]
}

test "a salad that's won after midnight counts for the day on which it was chosen" {
  set_time_limit(120s)
  tab = open_game()
  choose(tab, "Daily salad")
  tab.press("?")
  wait(24h)
  tab.press("escape")
  reach_lettuce(tab)
  expect tab.stored(:local, "records") == `{"stars":{"daily-2027-03-01":3}}`
}
