// The game's few sounds, which are made as they're needed.
import ./play { Play }
import ./saving
import ./speaker { Speaker, Tone }

// The steps of a pentatonic scale, in semitones.
const scale = [0, 2, 4, 7, 9]

pub live is_on = not saving.is_muted

pub fn toggle() { saving.set_muted(@is_on) }

// This follows the switch and not the button, since another tab may turn the sound off too.
task keep_quiet {
  run while not @is_on

  Speaker.hush()
}

// A browser only heeds this during a press.
pub fn wake() {
  if @is_on {
    Speaker.open()
    if not Speaker.is_running() { resume() }
  }
}

// A browser allows sound as a finger or a pen lifts, and not as it goes down. If the round has
// ended by then, it lifts from the picture and not from the button.
pub fn hear_lift(lift: PointerEvent) {
  if lift.touch or lift.pen { wake() }
}

// An earlier request may never be answered, and a refusal just leaves it to the next press.
action resume() {
  overlap if running

  _ = await Speaker.resume()
}

// Plays whatever goes with the phase that has just begun.
pub fn announce(play: Play) {
  turtles = play.round.tower.stack.size
  match (play.phase, play.round.outcome) {
    (:carrying, _) => {
      slide(from: 260.0 - 13.0 * F64(turtles), to: 50.0, seconds: 0.2)
      chime(turtles)
      if play.landing?.is_perfect == true { chime(turtles + 3, delay: 0.09) }
    }
    (:biting, _) => for bite in 0..3 {
      slide(from: 900.0, to: 180.0, seconds: 0.07, delay: 0.16 * F64(bite))
    }
    (:ending, :fed) => for i, step in [5, 7, 8, 10, 13] { chime(step, delay: 0.1 * F64(i)) }
    (:ending, :short) => for i, step in [3, 2, 0] { chime(step, delay: 0.22 * F64(i)) }
    (:ending, _) => slide(from: 880.0, to: 110.0, seconds: 1.3)
    else => return
  }
}

fn chime(step: Int, delay: F64 = 0.0) {
  pitch = 262.0 * (F64(12 * (step / scale.size) + scale[step % scale.size]) / 12.0).exp2()
  slide(from: pitch, to: pitch, seconds: 0.6, delay: delay)
}

fn slide(from: F64, to: F64, seconds: F64, delay: F64 = 0.0) {
  claim before Speaker.play(_) { @is_on }

  if not @is_on { return }
  Speaker.play(Tone { from, to, seconds, delay })
}
