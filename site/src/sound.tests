import tasks
import test_tabs { BrowserTab, becomes_true, css, open_tab, role, wait }
import ./helpers/gestures { Gesture, make }
import ./helpers/player { drop_when, read_card, wait_for }
import ./speaker { Speaker, Tone }

// Like a phone's, this audio starts suspended, and never resumes unless it's asked to. `tones`
// are those that have been played and not cut off.
shared type FakeSpeaker { is_open: Bool = false, is_suspended: Bool = true, tones: List<Tone> = [] }

FakeSpeaker is Speaker {
  fn open(edit self) { @is_open = true }

  fn is_running(self) -> Bool { @is_open and not @is_suspended }

  fn resume(edit self) -> Speaker.resume {
    if not @is_open { return :refused }
    @is_suspended = false
    :resumed
  }

  fn play(edit self, tone: Tone) {
    if @is_open { @tones.push(tone) }
  }

  fn hush(edit self) { @tones.clear() }
}

with test_tabs, Speaker = FakeSpeaker {}

fn first_visit() -> BrowserTab {
  tab = open_tab("/")
  tab.set_frame_rate(30)
  tab
}

fn land(tab: BrowserTab) {
  drop_when(tab, "firm")
  wait(500ms)
}

test "on a first visit, a landing is heard" {
  tab = first_visit()
  expect not Speaker.is_open
  land(tab)

  // A thud, a chime for the tower's second turtle, and a higher one for a perfect drop.
  expect Speaker.tones.map(tone => tone.from.round()) == [234.0, 330.0, 524.0]
}

test "no sound starts after M" {
  tab = first_visit()
  land(tab)
  played = Speaker.play.calls.size
  expect played > 0

  tab.press("m")
  land(tab)
  drop_when(tab, "off")
  expect read_card(tab)[0] == "Turtles overboard!"
  expect Speaker.play.calls.size == played
}

test "M cuts off a landing's chime that has yet to begin" {
  tab = first_visit()
  drop_when(tab, "firm")
  expect becomes_true(1s, () => Speaker.tones.any(tone => tone.delay > 0.0))
  tab.press("m")
  expect Speaker.tones.is_empty()
}

test "however the sound goes off, it's silent at once, and can come on again" {
  set_time_limit(120s)
  (way, footing) = (each("key", "button", "other tab"), each("firm", "off"))
  tab = first_visit()
  for _ in 0..2 {
    drop_when(tab, footing)
    expect becomes_true(1s, () => not Speaker.tones.is_empty())
    match way {
      "key" => tab.press("m")
      "button" => tab.click("Sound")
      else => tab.store(:local, "muted", "true")
    }

    always(() => Speaker.tones.is_empty(), () => wait(2s))
    tab.press("r")
    tab.press("m")
  }
}

test "on a first visit by finger, lifting the finger asks for the audio to resume" {
  tab = first_visit()
  wait_for(tab, "firm")
  tab.finger_down("Drop the tower", 200.0, 300.0)

  // A phone allows no sound until the finger lifts, whatever was asked as it went down.
  Speaker.is_suspended = true
  tab.finger_up()
  expect not Speaker.is_suspended
}

test "any press brings the audio back after each interruption, but only while the sound is on" {
  set_time_limit(120s)
  press = each(Gesture.space, :enter, :click, :bare_click, :tap)
  is_wanted = each(true, false)
  tab = first_visit()
  land(tab)
  if not is_wanted { tab.press("m") }
  for left in [4, 3] {
    wait_for(tab, "firm")
    Speaker.is_suspended = true
    make(tab, press)
    expect tab.is_visible("{left} turtles left") and Speaker.is_suspended != is_wanted
  }
}

test "a finger that lifts from the game asks for the audio, even if it dropped nothing" {
  tab = first_visit()
  tab.tap("Start again")
  tab.tap("Drop the tower")
  expect tab.count(css(".plumb")) == 1
  expect Speaker.is_open and not Speaker.is_suspended
}

test "a finger that stays down until the card comes asks for the audio as it lifts" {
  tab = first_visit()
  tab.finger_down("Drop the tower", 1000.0, 300.0)  // The card comes on the left.
  expect read_card(tab)[0] == "Turtles overboard!"
  Speaker.is_suspended = true
  tab.finger_up()
  expect not Speaker.is_suspended
}

test "audio that's running isn't asked to resume" {
  tab = first_visit()
  for _ in 0..2 { land(tab) }
  expect Speaker.resume.calls.size == 1
}

type StubbornSpeaker { refuses_after: Duration }

StubbornSpeaker is Speaker {
  fn open(self) {}
  fn is_running(self) -> Bool { false }
  fn play(self, _tone: Tone) {}
  fn hush(self) {}

  fn resume(self) -> Speaker.resume {
    _ = tasks.sleep(@refuses_after)
    :refused
  }
}

test "a refusal, however late, shows no error, delays no drop, and doesn't stop the asking"
    with Speaker = StubbornSpeaker { refuses_after: each(0s, 1h) } {
  tab = first_visit()
  for drops in 1..=2 {
    drop_when(tab, "firm")
    expect tab.is_visible("{6 - drops} turtles left") and Speaker.resume.calls.size == drops
  }

  wait(500ms)
  expect tab.count(role(:alert)) == 0 and tab.count(css(".toast")) == 0
}
