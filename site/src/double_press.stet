// The first half of a double press may take a button or a dialog away, and leave the second half to
// land on the game. Stet would drop that if it were a click, but not as a pointer or a key goes
// down.
import browser

const double_press_time = 500ms

// When a pointer, and when a key, last pressed something other than the game.
var pointer_pressed_at: MonotonicTime? = none
var key_pressed_at: MonotonicTime? = none

task watch_pointers {
  loop {
    await Window.wait_for_press_outside("#drop")
    @pointer_pressed_at = Clock.monotonic()
  }
}

// A button that's pressed by Space or Enter gets a click with no count. That's heard on its way
// down, since it doesn't bubble out of a dialog or a toast.
task watch_keys { document.on_click(click => hear(click), capture: true) }

fn hear(click: browser.PointerEvent) {
  if click.detail == 0 and click.target_element?.id != "drop" {
    @key_pressed_at = Clock.monotonic()
  }
}

pub fn is_pointer_too_soon() -> Bool { is_recent(@pointer_pressed_at) }

pub fn is_key_too_soon() -> Bool { is_recent(@key_pressed_at) }

fn is_recent(press: MonotonicTime?) -> Bool {
  Clock.monotonic() - (press else return false) < double_press_time
}
