import test_tabs { BrowserTab, css }
import ./banquets { misses_after_one }
import ./player { best_shown, drop_when, open_banquet, open_game, play_at, stars_shown }

with test_tabs

const warning = "Your changes couldn't be saved on this device."

fn win_little_gem(tab: BrowserTab) {
  for _ in 0..5 { drop_when(tab, "firm") }
}

test "stars that weren't saved bring a warning at each win, until there's room for them" {
  set_time_limit(120s)
  tab = open_game()
  for is_full in [true, true, false] {
    tab.set_storage_full(is_full)
    tab.press("r")
    win_little_gem(tab)
    expect tab.is_visible(warning) == is_full
    if is_full { tab.click("Dismiss") }
  }

  tab.reload()
  expect tab.texts(css(".chooser")) == ["Butterhead"] and stars_shown(tab)[0] == 3
}

test "a best that wasn't saved is saved when it's matched" {
  set_time_limit(120s)
  tab = open_banquet()
  tab.set_storage_full(true)
  play_at(tab, misses_after_one)
  expect tab.is_visible("You ate 1 of 18 lettuces.") and tab.is_visible(warning)
  tab.click("Dismiss")
  tab.set_storage_full(false)
  tab.click("Play again")
  play_at(tab, misses_after_one)
  tab.reload()
  expect best_shown(tab) == "Best: 1 of 18"
}
