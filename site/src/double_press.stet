// The first half of a double press may take a button or a dialog away, and leave the second half to
// land on the game. Stet would drop that if it were a click, but not as a pointer or a key goes
// down.
import browser

const double_press_time = 500ms

// When a pointer last pressed or let go of something other than the game, and when a key last
// pressed it.
var pointer_pressed_at: MonotonicTime? = none
var key_pressed_at: MonotonicTime? = none

// The pointers that are down on something else. By the time that one lets go, the game may be
// under it.
var pointers_elsewhere = Set<Int>()

// These are heard on their way down, since they don't bubble out of a dialog or a toast.
task watch_presses {
  document.on_pointerdown(pointer => hear_down(pointer), capture: true)
  document.on_pointerup(pointer => hear_up(pointer), capture: true)
  document.on_click(click => hear_click(click), capture: true)
}

fn hear_down(pointer: browser.PointerEvent) {
  if is_on_game(pointer) {
    _ = @pointers_elsewhere.swap_remove(pointer.pointer_id)
  } else {
    @pointers_elsewhere.add(pointer.pointer_id)
    @pointer_pressed_at = Clock.monotonic()
  }
}

fn hear_up(pointer: browser.PointerEvent) {
  if @pointers_elsewhere.swap_remove(pointer.pointer_id) { @pointer_pressed_at = Clock.monotonic() }
}

// A button that's pressed by Space or Enter gets a click with no count. A screen reader's may have
// one, though no pointer went down.
fn hear_click(click: browser.PointerEvent) {
  if is_on_game(click) or click.target_element?.closest("button") is none { return }
  now = Clock.monotonic()
  if click.detail == 0 { @key_pressed_at = now } else { @pointer_pressed_at = now }
}

fn is_on_game(event: browser.PointerEvent) -> Bool { event.target_element?.id == "drop" }

pub fn is_pointer_too_soon() -> Bool { is_recent(@pointer_pressed_at) }

pub fn is_key_too_soon() -> Bool { is_recent(@key_pressed_at) }

// A screen reader's click on a button may have looked like either.
pub fn is_bare_click_too_soon() -> Bool { is_pointer_too_soon() or is_key_too_soon() }

fn is_recent(press: MonotonicTime?) -> Bool {
  Clock.monotonic() - (press else return false) < double_press_time
}
