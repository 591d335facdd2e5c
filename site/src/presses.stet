// Which clicks, taps and keys count as a press on the game.
//
// A finger or a key acts as it goes down, since a click comes too late for a game of timing. Two
// things must then be kept from dropping the tower. One is the click that follows a pointer. The
// other is the second half of a double press, whose first half took a button or a dialog away. Stet
// would ignore that if it were a click, but not as a pointer or a key goes down.
import browser
import ./game
import ./sound

// Either of those comes within this time, even on a slow phone.
const half_second = 500ms

// A bare click has no pointer or key with it. A screen reader may send only that.
pub type Press = pointer | key | bare_click

// When a pointer last pressed or let go of something other than the game, and when a key last
// pressed it.
var pointer_elsewhere_at: MonotonicTime? = none
var key_elsewhere_at: MonotonicTime? = none

// The pointers that are down on something else. By the time that one lets go, the game may be
// under it.
var pointers_elsewhere = Set<Int>()

// Whether a press counts, by what has been pressed elsewhere in the last half second. A screen
// reader's click on a button may have looked like either kind.
table counts(press: Press, after_pointer: Bool, after_key: Bool) -> Bool {
  :pointer or :bare_click | true | _    => false
  :key or :bare_click     | _    | true => false
  _                       | _    | _    => true
}

pub fn drop_if_it_counts(press: Press) {
  if counts(press, is_recent(@pointer_elsewhere_at), is_recent(@key_elsewhere_at)) { game.press() }
}

fn is_recent(time: MonotonicTime?) -> Bool {
  Clock.monotonic() - (time else return false) < half_second
}

// The whole window is one button.
pub view DropButton() {
  var released_at: Duration? = none

  fn follows_pointer(click: PointerEvent) -> Bool {
    time_of(click) - (@released_at else return false) < half_second
  }

  <button
    id="drop"
    class="plain"
    aria-label="Drop the tower"
    autofocus
    on.pointerdown={if event.button == 0 { drop_if_it_counts(:pointer) }}
    on.pointerup={
      if event.button == 0 { @released_at = time_of(event) }
      sound.hear_lift(event)
    }
    on.click={if not follows_pointer(event) { drop_if_it_counts(:bare_click) }}
    on.keydown={
      if is_press_key(event) {
        event.prevent_default()
        if not event.repeat { drop_if_it_counts(:key) }
      }
    }
  ></button>
}

// This goes by the event and not the clock, since a busy page may hear a pointer's click late.
fn time_of(event: PointerEvent) -> Duration {
  Duration.from_float_seconds(event.time_stamp / 1000.0) else panic("the event has no time")
}

fn is_press_key(event: KeyEvent) -> Bool { event.key is " " | "Enter" }

// Hears each key that reaches the page, and returns whether it's left for the shortcuts.
pub fn screen_key(event: KeyEvent) -> Bool {
  // A key that's still held from the last drop mustn't press a button on the card that follows it.
  if event.repeat {
    if is_press_key(event) { event.prevent_default() }
    return false
  }

  // A button that has the focus keeps its own Space.
  event.key != " " or event.target_is_self
}

// Space is for the game even when no button has the focus.
pub fn hear_stray_space() {
  drop_if_it_counts(:key)
  game.take_focus()
}

// These are heard on their way down, since they don't bubble out of a dialog or a toast.
task watch_presses_elsewhere {
  document.on_pointerdown(pointer => hear_down(pointer), capture: true)
  document.on_pointerup(pointer => hear_up(pointer), capture: true)
  document.on_click(click => hear_click(click), capture: true)
}

fn hear_down(pointer: browser.PointerEvent) {
  if is_on_game(pointer) {
    _ = @pointers_elsewhere.swap_remove(pointer.pointer_id)
  } else {
    @pointers_elsewhere.add(pointer.pointer_id)
    @pointer_elsewhere_at = Clock.monotonic()
  }
}

fn hear_up(pointer: browser.PointerEvent) {
  was_elsewhere = @pointers_elsewhere.swap_remove(pointer.pointer_id)
  if was_elsewhere { @pointer_elsewhere_at = Clock.monotonic() }
}

// A button that's pressed by Space or Enter gets a click with no count. A screen reader's may have
// one, though no pointer went down.
fn hear_click(click: browser.PointerEvent) {
  if is_on_game(click) or click.target_element?.closest("button") is none { return }
  now = Clock.monotonic()
  if click.detail == 0 { @key_elsewhere_at = now } else { @pointer_elsewhere_at = now }
}

fn is_on_game(event: browser.PointerEvent) -> Bool { event.target_element?.id == "drop" }
