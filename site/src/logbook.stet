// Every move so far, with the latest at the top.
import ./race { Race }
import ./words

pub view Logbook(race: Race) {
  <details class="logbook">
    <summary>"Moves so far ({race.turns.size})"</summary>
    <ol reversed>
      for index in reverse 0..race.turns.size {
        turn = race.turns.get(index) else continue
        <li class={turn.before.turn.name}>
          <b>{turn.before.turn.title}</b> ": {words.outcome(turn.before, turn.move)}"
        </li>
      }
    </ol>
  </details>
}
