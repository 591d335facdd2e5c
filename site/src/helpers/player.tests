// A player for the page tests, who knows only what the page draws.
import test_tabs { BrowserTab, becomes_true, css, open_blank_tab, wait }

// Selects the turtle with this rank. The top one's rank is 0.
pub fn turtle_of(rank: Int) -> Text { turtles_of(rank, rank) }

pub fn turtles_of(top: Int, bottom: Int) -> Text {
  ".turtle:nth-last-child(n + {top + 1}):nth-last-child(-n + {bottom + 1})"
}

// Where the turtle with this rank is drawn, as (x, height).
pub fn place_of(tab: BrowserTab, rank: Int) -> (F64, F64) {
  place_by_selector(tab, turtle_of(rank))
}

pub fn place_by_selector(tab: BrowserTab, selector: Str) -> (F64, F64) {
  transform = tab.attribute(css(selector), "transform") else ""
  (numbers, _) =
    (transform.strip_prefix("translate(") else panic("{selector} isn't drawn")).cut(')')
  (x, y) = numbers.cut(' ')
  (number(x), -number(y else ""))
}

fn number(text: Str) -> F64 { text.to_float() else panic("{text} isn't a number") }

// `footing` is "firm", "shaky" or "off".
pub fn wait_for(tab: BrowserTab, footing: Str) {
  expect becomes_true(10s, () => tab.count(css(".plumb.{footing}")) == 1)
}

pub fn drop_when(tab: BrowserTab, footing: Str) {
  wait_for(tab, footing)
  tab.press("space")
}

// Waits until a drop and all of its bites have been acted out.
pub fn wait_for_turn(tab: BrowserTab) {
  tab.set_frame_rate(20)
  expect becomes_true(20s, () => tab.count(css(".plumb, .result")) == 1)
}

// Drops the tower when the walker's middle is at this place, measured from the top turtle's.
pub fn drop_at(tab: BrowserTab, place: Int) {
  wait_for_turn(tab)
  x = place_of(tab, 0).0 + F64(place)
  walker = ".turtle:has(.firm-part)"
  expect becomes_true(10s, () => place_by_selector(tab, walker).0 > x - 8.0)
  tab.set_frame_rate(60)
  expect becomes_true(1s, () => place_by_selector(tab, walker).0 > x - 1.0)
  tab.press("space")
}

pub fn play_at(tab: BrowserTab, places: [Int]) {
  for place in places { drop_at(tab, place) }
  wait_for_turn(tab)
}

pub fn dashboard(tab: BrowserTab) -> List<Text> { tab.texts(css("footer span")) }

// Waits for the round to end, and returns its card's title and sentences.
pub fn read_card(tab: BrowserTab) -> List<Text> {
  wait(3200ms)
  tab.texts(css(".result h2, .result p"))
}

// Drops on the first green each time, and returns at the press that reaches the lettuce.
pub fn reach_lettuce(tab: BrowserTab) {
  while tab.texts(css(".gap")) != ["Reached!"] { drop_when(tab, "firm") }
}

pub fn win(tab: BrowserTab) {
  reach_lettuce(tab)
  expect read_card(tab)[0] == "Lunch is served!"
}

// Presses at the start of a round, long before the walker is under the tower.
pub fn lose(tab: BrowserTab) {
  tab.press("space")
  expect read_card(tab)[0] == "Turtles overboard!"
}

// Opens the page with fewer frames, which are enough to catch the tip of a slow turtle's flat. The
// sound is off, since only Chromium can play it.
pub fn open_game(zone: Str = "UTC", has_touch: Bool = false) -> BrowserTab {
  tab = open_blank_tab()
  tab.set_time_zone(zone)
  if has_touch { tab.add_touch_screen() }
  tab.store(:local, "muted", "true")
  tab.set_frame_rate(30)
  tab.visit("/")
  tab
}

// Opens the page with this text stored as the player's stars.
pub fn open_with(records: Str) -> BrowserTab {
  tab = open_game()
  tab.store(:local, "records", records)
  tab.reload()
  tab
}

pub fn choose(tab: BrowserTab, name: Str) {
  tab.click(css(".chooser"))
  tab.click(css(".dish strong", text: name))
}

// Opens a round for a test of its layout, in Chromium.
pub fn open_round(name: Str, has_touch: Bool = false, window: (Int, Int)? = none) -> BrowserTab {
  tab = open_game(has_touch: has_touch)
  if window is some((width, height)) { tab.resize(width, height) }

  // The picture would otherwise slide by the real clock, and not by the test's.
  tab.set_reduced_motion(true)
  choose(tab, name)
  tab
}

pub fn open_banquet() -> BrowserTab {
  tab = open_game()
  choose(tab, "Banquet")
  tab
}

// The stars that the menu shows for each lettuce, with the salad's last.
pub fn stars_shown(tab: BrowserTab) -> List<Int> {
  tab.click(css(".chooser"))
  shown = List.filled_by(7, i => tab.count(css(".dish:nth-child({i + 1}) .won")))
  for i, stars in shown {
    expect tab.attribute(css(".dish:nth-child({i + 1}) .stars"), "aria-label")
      == "{stars} of 3 stars"
  }

  tab.click("Close")
  shown
}

pub fn best_shown(tab: BrowserTab) -> Text {
  tab.click(css(".chooser"))
  shown = tab.texts(css(".best"))[0]
  tab.click("Close")
  shown
}
