// Every move so far, with the latest at the top.
import ./history { History }
import ./words

pub view Logbook(history: History) {
  <details class="logbook">
    <summary>"Moves so far ({history.moves.size})"</summary>
    <ol reversed>
      for index in reverse 0..history.moves.size {
        turn = history.turn(index) else continue
        <li class={turn.before.turn.name}>
          <b>{turn.before.turn.title}</b> ": {words.outcome(turn.before, turn.move)}"
        </li>
      }
    </ol>
  </details>
}
