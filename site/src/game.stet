// The game that's being played, and the clock that moves it.
import ./garden { Lettuce }
import ./play { Play }

// A hidden tab gets no frames, so a long gap between two counts as only this many milliseconds.
const longest_frame = 50.0

pub var lettuce: Lettuce = garden.lettuces[0]
pub var current = Play(@lettuce.level(), @lettuce.pace)

task keep_time {
  var last_frame = await Window.next_frame()
  loop {
    now = await Window.next_frame()
    _ = @current.advance(min(now - last_frame, longest_frame) / 1000.0)
    last_frame = now
  }
}

pub fn press() { @current.press() }

pub fn restart() { @current = Play(@lettuce.level(), @lettuce.pace) }
