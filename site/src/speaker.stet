// The browser's audio, behind a port so that a test can listen in.
import browser

// A note that slides from one pitch to another, and fades. It begins `delay` seconds from now.
pub data Tone { from: F64, to: F64, seconds: F64, delay: F64 }

pub port Speaker {
  // A browser allows sound only after a press, and nothing is played until this has been called.
  open()
  is_running() -> Bool

  // A browser that isn't ready to allow this may never answer.
  resume() within forever -> resumed | refused
  play(tone: Tone)

  // Cuts off every tone that has been played, even one whose delay hasn't passed.
  hush()
}

var audio: AudioContext? = none

// Every tone goes out through this, so unplugging it cuts them all off.
var outlet: GainNode? = none

pub data BrowserSpeaker {}

pub BrowserSpeaker is Speaker {
  fn open(self) {
    if speaker.audio is none and window.supports("AudioContext") { speaker.audio = AudioContext() }
  }

  fn is_running(self) -> Bool { (speaker.audio else return false).state == :running }

  fn resume(self) -> Speaker.resume {
    await (speaker.audio else return :refused).resume() catch _ { return :refused }
    :resumed
  }

  fn play(self, tone: Tone) {
    context = speaker.audio else return
    start = context.current_time + tone.delay
    end = start + tone.seconds
    wave = OscillatorNode(context, type: :triangle)
    wave.frequency.set_value_at_time(tone.from, start)
    wave.frequency.exponential_ramp_to_value_at_time(tone.to, end)
    volume = GainNode(context)
    volume.gain.set_value_at_time(0.18, start)
    volume.gain.exponential_ramp_to_value_at_time(0.002, end)
    wave.connect(volume)
    volume.connect(outlet_of(context))
    wave.start(start)
    wave.stop(end)
  }

  fn hush(self) {
    if speaker.outlet.take() is some(plugged) { plugged.disconnect() }
  }
}

fn outlet_of(context: AudioContext) -> GainNode {
  if @outlet is some(plugged) { return plugged }
  fresh = GainNode(context)
  fresh.connect(context.destination)
  @outlet = fresh
  fresh
}
