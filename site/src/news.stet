// Says whose turn it is, and what has just happened.
import ./activity
import ./previews
import ./words

pub view News() {
  <div class="news" role="status">
    <strong>{activity.standing.headline}</strong>
    if previews.aimed is some(move) {
      lead = if previews.shows_hint { "Hint" } else { "If you do" }
      <p class="preview">"{lead}: {activity.preview(move)}"</p>
    } else if activity.standing.history.last_turn() is some(turn) {
      <p>"{turn.before.turn.title}: {words.outcome(turn.before, turn.move)}"</p>
    } else {
      <p>{activity.standing.opening_news}</p>
    }
  </div>
}
