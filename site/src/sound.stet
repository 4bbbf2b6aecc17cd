// The ring of the bell, and the plop of a treat.
import browser
import storage

// A test listens through a speaker of its own.
pub port Speaker {
  // Some browsers only allow sound that's been started during a click or a key press.
  wake()
  play(from: F64, to: F64, volume: F64, seconds: F64)
}

live is_wanted = storage.slot("sound", true, shows_notice: false)
pub live is_on = @is_wanted.value

pub fn toggle() {
  @is_wanted.set(not @is_on)
  wake()
}

pub fn wake() {
  if @is_on { Speaker.wake() }
}

// A bell's overtones aren't whole multiples of its note, which is why it sounds like metal.
pub fn ring() {
  if not @is_on { return }
  Speaker.play(from: 1320.0, to: 1320.0, volume: 0.1, seconds: 0.7)
  Speaker.play(from: 3640.0, to: 3640.0, volume: 0.03, seconds: 0.3)
}

pub fn plop() {
  if @is_on {
    Speaker.play(from: 260.0, to: 760.0, volume: 0.2, seconds: 0.16)
  }
}

var audio: AudioContext? = none

pub data BrowserSpeaker {}

pub BrowserSpeaker is Speaker {
  fn wake(self) {
    if sound.audio is none and window.supports("AudioContext") { sound.audio = AudioContext() }
  }

  fn play(self, from: F64, to: F64, volume: F64, seconds: F64) {
    context = sound.audio else return
    (start, end) = (context.current_time, context.current_time + seconds)
    tone = OscillatorNode(context)
    tone.frequency.set_value_at_time(from, start)
    tone.frequency.exponential_ramp_to_value_at_time(to, end)
    fade = GainNode(context)
    fade.gain.set_value_at_time(volume, start)
    fade.gain.exponential_ramp_to_value_at_time(0.001, end)
    tone.connect(fade)
    fade.connect(context.destination)
    tone.start(start)
    tone.stop(end)
  }
}
