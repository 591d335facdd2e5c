// What happens when a save fails, or the storage changes behind the page's back.
import test_tabs { BrowserTab, css }
import ./helpers/banquet_places { misses_after_one }
import ./helpers/player {
  best_shown, choose, drop_at, drop_when, open_banquet, open_game, play_at, reach_lettuce,
  stars_shown,
}

with test_tabs

const warning = "Your changes couldn't be saved on this device."

test "stars that weren't saved bring a warning at each win, until there's room for them" {
  set_time_limit(120s)
  tab = open_game()
  for is_full in [true, true, false] {
    tab.set_storage_full(is_full)
    tab.press("r")
    reach_lettuce(tab)
    expect tab.is_visible(warning) == is_full
    if is_full { tab.click("Dismiss") }
  }

  tab.reload()
  expect tab.texts(css(".chooser")) == ["Butterhead"] and stars_shown(tab)[0] == 3
}

test "stars that weren't saved show in the menu until a reload, which takes the warning too" {
  set_time_limit(120s)
  tab = open_game()
  tab.set_storage_full(true)
  reach_lettuce(tab)
  expect stars_shown(tab)[0] == 3 and tab.is_visible(warning)

  tab.reload()
  expect tab.texts(css(".chooser")) == ["Little Gem"]
  expect stars_shown(tab)[0] == 0 and not tab.is_visible(warning)
}

test "a best that wasn't saved is saved when it's matched" {
  set_time_limit(120s)
  tab = open_banquet()
  tab.set_storage_full(true)
  play_at(tab, misses_after_one)
  expect tab.is_visible("You ate 1 of 18 lettuces.") and tab.is_visible(warning)
  tab.click("Dismiss")
  tab.set_storage_full(false)
  tab.click("Play again")
  play_at(tab, misses_after_one)
  tab.reload()
  expect best_shown(tab) == "Best: 1 of 18"
}

// Each thing that's kept, and what its saved text has in it once it is.
table Feat   | key: Str  | mark: Str {
  little_gem | "records" | `"little-gem":3`
  butterhead | "records" | `"butterhead":2`
  banquet    | "banquet" | `"eaten":1`
}

fn perform(tab: BrowserTab, feat: Feat) {
  match feat {
    :little_gem => {
      choose(tab, "Little Gem")
      reach_lettuce(tab)
    }
    :butterhead => {
      choose(tab, "Butterhead")
      for _ in 0..5 { drop_when(tab, "shaky") }
    }
    :banquet => {
      choose(tab, "Banquet")
      for place in [-9, -17] { drop_at(tab, place) }
    }
  }
}

fn is_saved(tab: BrowserTab, feat: Feat) -> Bool {
  (tab.stored(:local, feat.key) else "").contains(feat.mark)
}

fn expect_saved_or_warned(tab: BrowserTab, feat: Feat) {
  saved_before = Feat.all.filter(other => is_saved(tab, other))
  perform(tab, feat)
  expect saved_before.all(other => is_saved(tab, other))
  expect tab.is_visible(warning) == not is_saved(tab, feat)
  if tab.is_visible(warning) { tab.click("Dismiss") }

  // A press that makes no drop earns nothing.
  tab.press("space")
  expect not tab.is_visible(warning)
}

test "whatever came before, what's earned is saved if there's room, and else brings a warning" {
  set_time_limit(120s)
  tab = open_game()
  for _ in 0..2 {
    (feat, is_full) = (each(Feat.all), each(true, false))
    tab.set_storage_full(is_full)
    expect_saved_or_warned(tab, feat)
    expect is_full or is_saved(tab, feat)
  }
}

test "what's earned is saved again if it has been erased behind the page's back" {
  set_time_limit(120s)
  feat = each(Feat.little_gem, :banquet)
  tab = open_game()
  perform(tab, feat)
  tab.store(:local, feat.key, none, is_heard: false)
  perform(tab, feat)
  expect is_saved(tab, feat)
}

test "after a failed save, a win doesn't erase what another tab has saved" {
  set_time_limit(120s)
  tab = open_game()
  tab.set_storage_full(true)
  expect_saved_or_warned(tab, :little_gem)
  tab.set_storage_full(false)
  tab.store(:local, "records", `{"stars":{"butterhead":2}}`, is_heard: each(true, false))
  expect_saved_or_warned(tab, :little_gem)
}

test "the warning goes by itself once all that it was about has been saved" {
  set_time_limit(120s)
  tab = open_game()
  tab.set_storage_full(true)
  perform(tab, :banquet)
  tab.set_storage_full(false)
  for _ in 0..2 { tab.press("m") }
  expect tab.is_visible(warning)
  perform(tab, :banquet)
  expect not tab.is_visible(warning)
}

test "each change of the sound that can't be saved brings a warning" {
  tab = open_game()
  tab.store(:local, "muted", none)
  tab.set_storage_full(true)
  for _ in 0..2 {
    tab.press("m")
    expect tab.is_visible(warning)
    tab.click("Dismiss")
  }
}
