// The ways that a player might press something on the page.
import test_tabs { BoundingBox, BrowserTab, css, wait }

pub type Gesture =
  | space
  | enter
  | click
  | tap
  | bare_click  // One with no pointer or key, as a screen reader may send.
  | slide_off
  | two_fingers
  | interrupted_touch

pub const keyless_gestures = Gesture.all.filter(gesture => gesture is not :space | :enter)

// A key goes to whatever has the focus, and the rest go to the target.
pub fn make(tab: BrowserTab, gesture: Gesture, target: Str = "Drop the tower") {
  match gesture {
    :space | :enter => tab.press(gesture.name)
    :click => tab.click(target)
    :tap => tab.tap(target)
    :bare_click => tab.fire_event(target, "click")
    :slide_off => tab.drag(target, "Sound")
    :two_fingers => {
      for finger in 1..=2 {
        tab.finger_down(target, 200.0 * F64(finger), 300.0, finger: finger)
      }

      for finger in 1..=2 { tab.finger_up(finger: finger) }
    }
    :interrupted_touch => {
      tab.finger_down(target, 200.0, 300.0)
      tab.cancel_touch()
    }
  }
}

pub type Pointer = mouse | finger

// Goes down on whatever is at this point of the window. A step has to name the layer that's on top.
pub fn put_down(tab: BrowserTab, pointer: Pointer, x: F64, y: F64) {
  layers = [css("dialog"), css("[role=alert] button"), css("main")]
  top = layers.first_where(layer => tab.count(layer) > 0) else panic("the page is blank")
  corner = tab.bounding_box(top)
  match pointer {
    :mouse => {
      tab.point_at(top, x - corner.x, y - corner.y)
      tab.pointer_down()
    }
    :finger => tab.finger_down(top, x - corner.x, y - corner.y)
  }
}

pub fn press_point(tab: BrowserTab, pointer: Pointer, x: F64, y: F64, held: Duration = 0ms) {
  put_down(tab, pointer, x, y)
  wait(held)
  match pointer {
    :mouse => tab.pointer_up()
    :finger => tab.finger_up()
  }
}

pub fn middle_of(box: BoundingBox) -> (F64, F64) {
  (box.x + box.width / 2.0, box.y + box.height / 2.0)
}
