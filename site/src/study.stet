// The lesson that this tab has open, and the awards that all tabs share. It knows nothing of the
// saved game, so it can't change that.
import storage
import ./attempt { Attempt }
import ./awards { Award, Awards }
import ./game { Move }
import ./lesson { Lesson }
import ./other_tabs

const save_key = "lessons"

live slot = storage.slot(save_key, Awards())
live shared = other_tabs.shared_save(save_key, @slot)

var unsaved = Awards()

pub live earned: Awards = (@shared.found else Awards()).joined(@unsaved)

pub var current: Attempt? = none

// This is how the race keeps out of a lesson. The rest of the page asks `activity.current`.
pub fn is_open() -> Bool { @current is not none }

pub fn open(lesson: Lesson) { @current = Attempt(lesson) }

pub fn close() { @current = none }

// Returns false if the move isn't on offer.
pub fn play(move: Move) -> Bool {
  var attempt = copy @current else return false
  if not attempt.play(move) { return false }
  if attempt.award() is some(award) { record(attempt.lesson, award) }
  @current = attempt
  true
}

action record(lesson: Lesson, award: Award) {
  overlap if running

  @unsaved.add(lesson, award)
  await @shared.catch_up()
  save()
}

fn save() {
  if @shared.set(@earned) { @unsaved = Awards() }
}

pub fn look_again() { @shared.look_again() }

pub fn take_hint() -> Move? {
  edit attempt = @current else return none
  attempt.take_hint()
}

// Returns false if there's nothing to take back.
pub fn undo() -> Bool {
  edit attempt = @current else return false
  if attempt.history.moves.is_empty() { return false }
  attempt.undo()
  true
}
