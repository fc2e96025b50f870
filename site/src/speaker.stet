// The browser's sound, behind a port so that tests can listen to it.
import browser

pub port Speaker {
  // A browser that won't allow sound doesn't refuse, but keeps the caller waiting until it does.
  wake() within 300ms -> awake | silent
  strike(frequency: F64, delay: Duration)
}

pub data BrowserSpeaker {}

// A browser allows sound only after a click or a key press, so this is made for the first ring.
var audio: AudioContext? = none

pub BrowserSpeaker is Speaker {
  fn wake(self) -> Speaker.wake {
    if await wake_audio() { :awake } else { :silent }
  }

  fn strike(self, frequency: F64, delay: Duration) { play_note(frequency, delay) }
}

fn wake_audio() -> Bool {
  if @audio is none and window.supports("AudioContext") { @audio = AudioContext() }
  context = copy @audio else return false
  if context.state != :running {
    await context.resume() catch _ { return false }
  }

  context.state == :running
}

fn play_note(frequency: F64, delay: Duration) {
  context = @audio else return
  start = context.current_time + F64(delay.ms()) / 1000.0
  tone = OscillatorNode(context, frequency: frequency, type: :sine)
  volume = GainNode(context)
  volume.gain.set_value_at_time(0.12, start)
  volume.gain.exponential_ramp_to_value_at_time(0.001, start + 1.2)
  tone.connect(volume)
  volume.connect(context.destination)
  tone.start(start)
  tone.stop(start + 1.2)
}
