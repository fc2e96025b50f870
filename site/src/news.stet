// Says whose turn it is, and what has just happened.
import ./session
import ./words

pub view News() {
  <div class="news" role="status">
    <strong>{words.headline(session.race)}</strong>
    if session.aimed is some(move) {
      lead = if session.shows_hint { "Hint" } else { "If you do" }
      <p class="preview">"{lead}: {words.preview(session.race, move)}"</p>
    } else if session.race.turns.last() is some(turn) {
      <p>"{turn.before.turn.title}: {words.outcome(turn.before, turn.move)}"</p>
    } else {
      <p>
        "Bring three guests to the roof. Click an arrow or drag a car to drive it. Every climb sends a rival car down."
      </p>
    }
  </div>
}
