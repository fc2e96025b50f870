// The lesson that this tab has open. It knows nothing of the saved game, so it can't change that.
import ./attempt { Attempt, Verdict }
import ./game { Move }
import ./lesson { Lesson }

pub var current: Attempt? = none

pub live verdict: Verdict? = @current?.verdict()

pub fn is_open() -> Bool { @current is not none }

pub fn open(lesson: Lesson) { @current = Attempt(lesson) }

pub fn close() { @current = none }

// Returns false if the move isn't on offer.
pub fn play(move: Move) -> Bool {
  edit attempt = @current else return false
  attempt.play(move)
}

pub fn take_hint() -> Move? {
  edit attempt = @current else return none
  attempt.take_hint()
}

pub fn undo() {
  if edit @current is some(attempt) { attempt.undo() }
}
