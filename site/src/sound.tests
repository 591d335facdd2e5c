import test_tabs { BrowserTab, open_tab, wait }
import ./player { drop_when, read_result, wait_for }
import ./speaker { Speaker, Tone }

// Like a phone's, this audio starts suspended, and never resumes unless it's asked to.
shared type FakeSpeaker { is_open: Bool = false, is_suspended: Bool = true, heard: List<Tone> = [] }

FakeSpeaker is Speaker {
  fn open(edit self) { @is_open = true }

  fn is_running(self) -> Bool { @is_open and not @is_suspended }

  fn resume(edit self) -> Speaker.resume {
    if not @is_open { return :refused }
    @is_suspended = false
    :resumed
  }

  fn play(edit self, tone: Tone) {
    if @is_open { @heard.push(tone) }
  }
}

with test_tabs, Speaker = FakeSpeaker {}

fn first_visit() -> BrowserTab {
  tab = open_tab("/")
  tab.set_frame_rate(30)
  tab
}

fn land(tab: BrowserTab) {
  drop_when(tab, "firm")
  wait(500ms)
}

test "on a first visit, a landing is heard" {
  tab = first_visit()
  expect not Speaker.is_open
  land(tab)

  // A thud, a chime for the tower's second turtle, and a higher one for a perfect drop.
  expect Speaker.heard.map(tone => tone.from.round()) == [234.0, 330.0, 524.0]
}

test "no sound starts after M" {
  tab = first_visit()
  land(tab)
  played = Speaker.play.calls.size
  expect played > 0

  tab.press("m")
  land(tab)
  drop_when(tab, "off")
  expect read_result(tab)[0] == "Turtles overboard!"
  expect Speaker.play.calls.size == played
}

test "on a first visit by finger, lifting the finger asks for the audio to resume" {
  tab = first_visit()
  wait_for(tab, "firm")
  tab.finger_down("Drop the tower", 200.0, 300.0)

  // A phone allows no sound until the finger lifts, whatever was asked as it went down.
  Speaker.is_suspended = true
  tab.finger_up()
  expect not Speaker.is_suspended
}
