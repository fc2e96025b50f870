// Every move so far, with the latest at the top.
import ./race { Turn }
import ./words

pub view Logbook(turns: [Turn]) {
  <details class="logbook">
    <summary>"Moves so far ({turns.size})"</summary>
    <ol reversed>
      for index in reverse 0..turns.size {
        turn = turns.get(index) else continue
        <li class={turn.before.turn.name}>
          <b>{turn.before.turn.title}</b> ": {words.outcome(turn.before, turn.move)}"
        </li>
      }
    </ol>
  </details>
}
