// Says whose turn it is, and what has just happened.
import ./session
import ./shared_race
import ./study
import ./words

pub view News() {
  <div class="news" role="status">
    <strong>
      if session.is_in_lesson {
        {words.lesson_headline(session.game, session.is_over)}
      } else {
        {words.headline(shared_race.race)}
      }
    </strong>
    if session.aimed is some(move) {
      lead = if session.shows_hint { "Hint" } else { "If you do" }
      preview = if session.is_in_lesson {
        words.outcome(session.game, move)
      } else {
        words.preview(shared_race.race, move)
      }
      <p class="preview">"{lead}: {preview}"</p>
    } else if session.history.last_turn() is some(turn) {
      <p>"{turn.before.turn.title}: {words.outcome(turn.before, turn.move)}"</p>
    } else if study.current is some(attempt) {
      <p>"Win in {attempt.lesson.length.with_noun("move", "moves")}, whatever Jade does."</p>
    } else {
      <p>
        "Bring three guests to the roof. Click an arrow or drag a car to drive it. Every climb sends a rival car down."
        if study.earned.is_empty() { " New here? Try a lesson." }
      </p>
    }
  </div>
}
