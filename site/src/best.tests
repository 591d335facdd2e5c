// The banquet's best score, as the page saves and shows it.
import test_tabs { css }
import ./helpers/banquet_places { misses_after_one, tips_at_the_first }
import ./helpers/player {
  best_shown, choose, drop_at, open_banquet, open_game, play_at, read_card, stars_shown,
}

with test_tabs

test "a score is a new best once, and not when it's only matched" {
  set_time_limit(120s)
  tab = open_banquet()
  expect best_shown(tab) == "No best yet"
  for is_new in [true, false] {
    play_at(tab, misses_after_one)
    expect tab.is_visible("A new best!") == is_new
    expect best_shown(tab) == "Best: 1 of 18"
    tab.click("Play again")
  }
}

test "a best is saved before its bite, and later rounds leave it and the stars alone" {
  set_time_limit(120s)
  stars = `{"stars":{"little-gem":3}}`
  tab = open_game()
  tab.store(:local, "records", stars)
  tab.reload()
  choose(tab, "Banquet")
  for place in [-9, -17] { drop_at(tab, place) }
  expect tab.is_visible("0 eaten")
  tab.reload()
  expect tab.texts(css(".chooser")) == ["Butterhead"]
  expect stars_shown(tab) == [3, 0, 0, 0, 0, 0, 0] and best_shown(tab) == "Best: 1 of 18"

  for places in [tips_at_the_first.list(), misses_after_one.list()] {
    choose(tab, "Banquet")
    play_at(tab, places)
    expect tab.is_visible("Play again") and not tab.is_visible("A new best!")
    expect stars_shown(tab) == [3, 0, 0, 0, 0, 0, 0] and best_shown(tab) == "Best: 1 of 18"
  }

  expect tab.stored(:local, "records") == stars
}

test "a score doesn't lower a best that another tab saved meanwhile" {
  tab = open_banquet()
  drop_at(tab, -9)
  tab.store(:local, "banquet", `{"eaten":12}`, is_heard: each(false, true))
  drop_at(tab, -17)
  expect tab.stored(:local, "banquet") == `{"eaten":12}` and best_shown(tab) == "Best: 12 of 18"
}

test "a best that can't be read counts as none, and saving one leaves even unreadable stars alone" {
  unread = `{"stars": {"little-gem": 9}}`
  tab = open_game()
  tab.store(:local, "records", unread)
  tab.store(:local, "banquet", `{"eaten":19}`)
  tab.reload()
  expect best_shown(tab) == "No best yet"
  choose(tab, "Banquet")
  for place in [-9, -17] { drop_at(tab, place) }
  expect best_shown(tab) == "Best: 1 of 18" and tab.stored(:local, "records") == unread
}

test "a best that can't be read is beaten by any score, and its text is kept aside" {
  tab = open_game()
  tab.store(:local, "banquet", `{"eaten":19}`)
  tab.reload()
  choose(tab, "Banquet")
  play_at(tab, misses_after_one)
  expect read_card(tab)[1..].list() == ["You ate 1 of 18 lettuces.", "A new best!"]
  expect tab.count(css(".toast, [role=alert]")) == 0
  expect tab.stored(:local, "banquet") == `{"eaten":1}`
  expect tab.stored(:local, "banquet.unread") == `{"eaten":19}`
}

test "a new best goes by the best when its round began, whatever another tab has saved since" {
  set_time_limit(120s)
  tab = open_banquet()
  tab.store(:local, "banquet", `{"eaten":12}`)
  play_at(tab, misses_after_one)
  expect tab.is_visible("A new best!") and best_shown(tab) == "Best: 12 of 18"

  tab.click("Play again")
  play_at(tab, misses_after_one)
  expect tab.is_visible("You ate 1 of 18 lettuces.") and not tab.is_visible("A new best!")
}
