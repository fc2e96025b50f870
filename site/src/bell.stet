// The bell that rings when a guest gets to the roof.
import icons { Icon }
import storage
import ./building { Crew }
import ./speaker { Speaker }

live is_on = storage.slot("bell", true)

// Gold's bell is two notes that rise, and Jade's is two that fall.
table notes(crew: Crew) -> (F64, F64) {
  :gold => (784.0, 1046.5)
  :jade => (659.3, 523.3)
}

// Some browsers allow a first sound only during a click, so this asks as a move is made.
pub action get_ready() {
  overlap if running

  if @is_on.value { _ = await Speaker.wake() }
}

pub action ring(crew: Crew) {
  overlap if running

  // A note that's struck while the speaker is asleep would sound whenever it woke.
  if not @is_on.value or await Speaker.wake() is not :awake { return }
  Speaker.strike(notes(crew).0, 0s)
  Speaker.strike(notes(crew).1, 180ms)
}

pub view BellSwitch() {
  <button
    class="ghost icon"
    aria-label="Bell"
    aria-pressed={@is_on.value}
    on.click={@is_on.set(not @is_on.value)}
  >
    <Icon name={if @is_on.value { icons.bell } else { icons.bell_off }}/>
  </button>
}
