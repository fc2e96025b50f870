// The bell that rings when a guest gets to the roof.
import browser
import icons { Icon }
import storage
import ./building { Crew }

live is_on = storage.slot("bell", true)

// A browser allows sound only after a click or a key press, so this is made for the first ring.
var audio: AudioContext? = none

// Gold's bell is two notes that rise, and Jade's is two that fall.
table notes(crew: Crew) -> (F64, F64) {
  :gold => (784.0, 1046.5)
  :jade => (659.3, 523.3)
}

pub fn ring(crew: Crew, delay: Duration) {
  if not @is_on.value { return }
  if @audio is none and window.supports("AudioContext") { @audio = AudioContext() }
  context = @audio else return
  start = context.current_time + F64(delay.ms()) / 1000.0
  strike(context, notes(crew).0, start)
  strike(context, notes(crew).1, start + 0.18)
}

fn strike(context: AudioContext, frequency: F64, start: F64) {
  tone = OscillatorNode(context, frequency: frequency, type: :sine)
  volume = GainNode(context)
  volume.gain.set_value_at_time(0.12, start)
  volume.gain.exponential_ramp_to_value_at_time(0.001, start + 1.2)
  tone.connect(volume)
  volume.connect(context.destination)
  tone.start(start)
  tone.stop(start + 1.2)
}

pub view BellSwitch() {
  <button
    class="ghost icon"
    aria-label="Bell"
    aria-pressed={@is_on.value}
    on.click={@is_on.set(not @is_on.value)}
  >
    <Icon name={if @is_on.value { icons.bell } else { icons.bell_off }}/>
  </button>
}
