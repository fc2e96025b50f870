// Says whose turn it is, and what has just happened.
import ./race { Race }
import ./session
import ./words

pub view News() {
  <div class="news" role="status">
    <strong>{headline(session.race)}</strong>
    if session.aimed is some(move) {
      lead = if session.pointed is none { "Hint" } else { "If you do" }
      <p class="preview">"{lead}: {words.outcome(session.game, move)}"</p>
    } else if session.race.turns.last() is some(turn) {
      <p>{words.outcome(turn.before, turn.move)}</p>
    } else {
      <p>"Bring three guests to the roof. Every climb sends a rival car down."</p>
    }
  </div>
}

fn headline(race: Race) -> Text {
  crew = race.game.winner() else race.game.turn
  is_over = race.game.winner() is not none
  skill = race.setup.skill
    else return if is_over { "{crew.title} wins" } else { "{crew.title}'s turn" }
  if race.is_person(crew) {
    return if is_over { "You win" } else { "Your turn" }
  }

  if is_over { "The {skill.name} wins" } else { "The {skill.name} is thinking…" }
}
