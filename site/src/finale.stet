// The end of a game or a lesson: its result, and the party on the roof if a crew has won.
import ./attempt { Attempt }
import ./building { Crew }
import ./game { guests_to_win }
import ./layout { Point }
import ./lesson { Lesson, why_it_worked }
import ./race { Race }
import ./words

const bursts = [
  Point { x: 130.0, y: 100.0 },
  Point { x: 640.0, y: 90.0 },
  Point { x: 290.0, y: 150.0 },
  Point { x: 520.0, y: 140.0 },
  Point { x: 400.0, y: 80.0 },
]

pub view Fireworks(winner: Crew) {
  for index, burst in bursts key index {
    <g class="burst {winner.name}" transform="translate({burst.x} {burst.y})">
      <g style.animation-delay="{450 * index}ms">
        <circle r="78"/>
        <circle r="56"/>
        <circle r="32"/>
      </g>
    </g>
  }
}

pub view Result(race: Race, on.again, on.change_game) {
  <section class="result {race.game().winner()?.name else "drawn"}" aria-label="Result">
    <h2>{words.headline(race)}</h2>
    if race.game().winner() is some(winner) {
      <Victory race={race} winner={winner}/>
    } else {
      <p>
        "{race.game().score(:gold)} to {race.game().score(:jade)}, after {race.history.moves.size} moves"
      </p>
      <p>"The same position came up three times."</p>
    }
    <div class="row">
      <button class="primary" autofocus on.click={on.again()}>"Play again"</button>
      <button on.click={on.change_game()}>"Try another game"</button>
    </div>
  </section>
}

view Victory(race: Race, winner: Crew) {
  live turns = race.history.earlier().count(before => before.turn == winner)
  live score = "{race.game().score(winner)} guests to {race.game().score(winner.rival())}"

  <p>"{@score}, in {@turns} turns"</p>
  if race.game().score(winner.rival()) >= guests_to_win {
    <p>"Both crews' guests arrived together, so the driver wins."</p>
  }
}

pub view LessonResult(attempt: Attempt, on.open: Lesson, on.list) {
  <section
    class="result {if attempt.award() is none { "jade" } else { "gold" }}"
    aria-label="Result"
  >
    if attempt.award() is some(award) {
      <h2>"Solved"</h2>
      <p>"{attempt.game().score(:gold)} to {attempt.game().score(:jade)}, with a {award.name}"</p>
      <p>{why_it_worked(attempt.lesson)}</p>
      <div class="row">
        if attempt.lesson.next() is some(next) {
          <button class="primary" autofocus on.click={on.open(next)}>"Next lesson"</button>
        } else {
          <button class="primary" autofocus on.click={on.list()}>"All lessons"</button>
        }
      </div>
    } else {
      <h2>"That let the win slip."</h2>
      <div class="row">
        <button class="primary" autofocus on.click={on.open(attempt.lesson)}>"Try again"</button>
      </div>
    }
  </section>
}
