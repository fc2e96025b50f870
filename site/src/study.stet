// The lesson that this tab has open, and the awards that all tabs share. It knows nothing of the
// saved game, so it can't change that.
import storage
import ./attempt { Attempt, Verdict }
import ./awards { Award, Awards }
import ./game { Move }
import ./lesson { Lesson }

live save = storage.slot("lessons", Awards())

pub live earned: Awards = @save.value

pub var current: Attempt? = none

pub live verdict: Verdict? = @current?.verdict()

pub fn is_open() -> Bool { @current is not none }

pub fn open(lesson: Lesson) { @current = Attempt(lesson) }

pub fn close() { @current = none }

// Returns false if the move isn't on offer.
pub fn play(move: Move) -> Bool {
  var attempt = copy @current else return false
  if not attempt.play(move) { return false }
  if attempt.award() is some(award) { record(attempt.lesson, award) }
  @current = attempt
  true
}

// This adds to the newest save, and not to what this tab has seen, which may lack another's awards.
fn record(lesson: Lesson, award: Award) { @save.change(it => it.add(lesson, award)) }

// A tab that's asleep may not hear of another's awards.
pub fn catch_up() { @save.read_again() }

pub fn take_hint() -> Move? {
  edit attempt = @current else return none
  attempt.take_hint()
}

pub fn undo() {
  if edit @current is some(attempt) { attempt.undo() }
}
