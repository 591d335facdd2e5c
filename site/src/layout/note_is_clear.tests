// No other text overlaps the note on a drop, in any supported window.
import test_tabs { BrowserTab, css, wait }
import ../helpers/banquet_places { clean_plate }
import ../helpers/player { drop_at, drop_when, open_round }
import ../helpers/windows { supported_windows }

with test_tabs

fn expect_note_clear(tab: BrowserTab) {
  note = tab.bounding_box(css(".landing"))
  others = tab.bounding_boxes(css("h1, header button, footer > *, .weight, [role=alert]"))
  expect not others.any(box => box.overlaps(note))
}

test "on a short phone, no text is over a banquet's notes for as long as they show" {
  set_time_limit(600s)
  tab = open_round("Banquet", has_touch: true)
  tab.resize(375, 548)
  for i, place in clean_plate {
    drop_at(tab, place)
    tab.set_frame_rate(20)
    wait(300ms)
    note = tab.texts(css(".landing"))[0]
    if i == 8 { expect note == "Perfect! +17 cm" }
    while tab.count(css(".landing")) == 1 {
      expect_note_clear(tab)
      wait(200ms)
    }
  }
}

test "in every supported window, no text is over the note on any drop" {
  set_time_limit(600s)

  // These bring the longest advice, under small towers and tall ones, with a tally and without.
  (name, footings) = each(
    ("Little Gem", List.filled(3, "firm")),
    ("Iceberg", ["shaky"] + List.filled(8, "firm")),
    ("Banquet", List.filled(13, "firm")),
  )
  tab = open_round(name, has_touch: true)

  // The banquet then has the warning of a failed save too.
  tab.set_storage_full(true)
  for footing in footings {
    drop_when(tab, footing)
    wait(300ms)
    for (width, height) in supported_windows {
      tab.resize(width, height)
      expect_note_clear(tab)
    }
  }
}
