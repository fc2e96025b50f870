// What this tab is playing: the shared race, or a lesson that has set it aside. The rest of the
// page plays either in the same way, through this file.
import ./attempt { Attempt }
import ./building { Crew }
import ./game { Move }
import ./history { History }
import ./lesson { Lesson }
import ./race { Race, Setup }
import ./shared_race { Tab }
import ./stage
import ./study
import ./words

pub type Activity = race(Race) | lesson(Attempt)

pub live current: Activity = if study.current is some(attempt) {
  :lesson(attempt)
} else {
  :race(shared_race.race)
}

// How either kind stands. `rival` is who the page plays Jade as, or none if a friend does.
pub data Standing {
  history: History,
  moves: List<Move>,
  is_over: Bool,
  can_undo: Bool,
  people: List<Crew>,
  rival: Text?,
  last_changed_in: Tab,
  headline: Text,
  opening_news: Text,
}

pub live standing: Standing = match @current {
  :race(race) => standing_of_race(race)
  :lesson(attempt) => standing_of_lesson(attempt)
}

fn standing_of_race(race: Race) -> Standing {
  Standing {
    history: race.history,
    moves: race.moves(),
    is_over: race.is_over(),
    can_undo: race.can_undo(),
    people: Crew.all.filter(crew => race.is_person(crew)),
    rival: race.setup.skill?.title,
    last_changed_in: shared_race.last_changed_in,
    headline: words.headline(race),
    opening_news: words.welcome(is_newcomer: study.earned.is_empty()),
  }
}

fn standing_of_lesson(attempt: Attempt) -> Standing {
  is_over = attempt.verdict() is not none
  Standing {
    history: attempt.history,
    moves: attempt.moves(),
    is_over,
    can_undo: not attempt.history.moves.is_empty(),
    people: [:gold],
    rival: "Tutor",
    last_changed_in: :this_tab,
    headline: words.lesson_headline(attempt.game(), is_over),
    opening_news: words.challenge(attempt.lesson.length),
  }
}

pub live game = @standing.history.game()
pub live is_pages_turn = not @standing.is_over and not @standing.people.has(@game.turn)

// The moves that are on offer to whoever is at the screen.
pub live choices: List<Move> = if stage.is_moving or @is_pages_turn { [] } else { @standing.moves }

// All that people have chosen and played. A reply of the page's doesn't change it.
pub data Doings { lesson: Lesson?, setup: Setup, seed: Int, moves: List<Move> }

pub live doings = Doings {
  lesson: if @current is :lesson(attempt) { attempt.lesson } else { none },
  setup: shared_race.race.setup,
  seed: shared_race.race.seed,
  moves: @standing.history.moves_by(@standing.people),
}

pub fn preview(move: Move) -> Text {
  match @current {
    :race(race) => words.preview(race, move)
    :lesson(attempt) => words.outcome(attempt.game(), move)
  }
}

pub fn reply() -> Move? {
  match @current {
    :race(race) => race.reply()
    :lesson(attempt) => attempt.reply()
  }
}

pub fn take_hint() -> Move? {
  match @current {
    :race(race) => race.hint()
    :lesson(_) => study.take_hint()
  }
}

// Returns false if the move wasn't made.
pub fn play(move: Move) -> Bool {
  match @current {
    :race(_) => await shared_race.play(move)
    :lesson(_) => study.play(move)
  }
}

// Returns false if nothing was taken back.
pub fn undo() -> Bool {
  match @current {
    :race(_) => await shared_race.undo()
    :lesson(_) => study.undo()
  }
}
