// The bell that rings when a guest gets to the roof.
import icons { Icon }
import storage
import ./building { Crew }
import ./speaker { Speaker }

live is_on = storage.slot("bell", true)

// Gold's bell is two notes that rise, and Jade's is two that fall.
table notes(crew: Crew) -> (F64, F64) {
  :gold => (784.0, 1046.5)
  :jade => (659.3, 523.3)
}

pub fn ring(crew: Crew, delay: Duration) {
  if not @is_on.value { return }
  Speaker.strike(notes(crew).0, delay)
  Speaker.strike(notes(crew).1, delay + 180ms)
}

pub view BellSwitch() {
  <button
    class="ghost icon"
    aria-label="Bell"
    aria-pressed={@is_on.value}
    on.click={@is_on.set(not @is_on.value)}
  >
    <Icon name={if @is_on.value { icons.bell } else { icons.bell_off }}/>
  </button>
}
