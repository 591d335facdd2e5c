import test_tabs { BrowserTab, open_tab, wait }
import ./player { drop_when, read_result }
import ./speaker { Speaker, Tone }

shared type FakeSpeaker { is_open: Bool = false, heard: List<Tone> = [] }

FakeSpeaker is Speaker {
  fn open(edit self) { @is_open = true }

  fn play(edit self, tone: Tone) {
    if @is_open { @heard.push(tone) }
  }
}

with test_tabs, Speaker = FakeSpeaker {}

fn first_visit() -> BrowserTab {
  tab = open_tab("/")
  tab.set_frame_rate(30)
  tab
}

fn land(tab: BrowserTab) {
  drop_when(tab, "firm")
  wait(500ms)
}

test "on a first visit, a landing is heard" {
  tab = first_visit()
  expect not Speaker.is_open
  land(tab)

  // A thud, a chime for the tower's second turtle, and a higher one for a perfect drop.
  expect Speaker.heard.map(tone => tone.from.round()) == [234.0, 330.0, 524.0]
}

test "no sound starts after M" {
  tab = first_visit()
  land(tab)
  played = Speaker.play.calls.size
  expect played > 0

  tab.press("m")
  land(tab)
  drop_when(tab, "off")
  expect read_result(tab)[0] == "Turtles overboard!"
  expect Speaker.play.calls.size == played
}
