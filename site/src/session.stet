// The race or the lesson that's on the screen, and what people and the page do to it.
import ./bell
import ./building { Crew }
import ./game { Move }
import ./giving_up
import ./lesson { Lesson }
import ./pose { Keyframe }
import ./race { Race, Setup }
import ./shared_race { Tab }
import ./stage
import ./study

// The page could answer at once, but then its move would run into yours. The tab that moved gets to
// reply first, and another does only if that one has been hidden or closed.
table pause_before_reply(mover: Tab) -> Duration {
  :this_tab    => 450ms
  :another_tab => 3s
}

// While a lesson is open, these are about the lesson, and the race is set aside.
pub live is_in_lesson = study.current is not none
pub live history = study.current?.history else shared_race.race.history
pub live game = @history.game()

pub live is_over = if @is_in_lesson {
  study.verdict is not none
} else {
  shared_race.race.is_over()
}

pub live can_undo = if @is_in_lesson {
  not @history.moves.is_empty()
} else {
  shared_race.race.can_undo()
}

fn is_person(crew: Crew) -> Bool {
  if @is_in_lesson { crew == :gold } else { shared_race.race.is_person(crew) }
}

pub live is_pages_turn = not @is_over and not is_person(@game.turn)

// All that people have chosen and played. A reply of the page's doesn't change it.
pub live doings = (
  study.current?.lesson,
  shared_race.race.setup,
  shared_race.race.seed,
  @history.moves_by(crew => is_person(crew)),
)

// The result isn't announced until the picture has come to rest.
pub live shows_result = @is_over and not stage.is_moving
pub live champion: Crew? = if @shows_result { @game.winner() } else { none }

// The moves that are on offer to whoever is at the screen.
pub live choices: List<Move> = if stage.is_moving or @is_pages_turn {
  []
} else {
  study.current?.moves() else shared_race.race.moves()
}

// The move that the pointer or the focus is on.
var pointed: Move? = none
var hinted: Move? = none

// The move whose mark a finger has tapped once.
var tapped: Move? = none

// The move that's being previewed.
pub live aimed: Move? = [@pointed, @tapped, @hinted].filter_map(move => move).first()
pub live shows_hint = @pointed is none and @tapped is none and @hinted is not none

pub fn aim(move: Move?) { @pointed = @choices.first_where(choice => choice == move) }

// A finger can't point at a mark, so its first tap previews the move, and its second makes it.
pub fn tap(move: Move) {
  if @tapped == move { return play(move) }
  @pointed = none
  @tapped = @choices.first_where(choice => choice == move)
}

pub fn forget_tap() { @tapped = none }

fn drop_previews() {
  @pointed = none
  @tapped = none
  @hinted = none
}

pub fn hint() {
  if @choices.is_empty() { return }
  drop_previews()
  @hinted = if study.is_open() { study.take_hint() } else { shared_race.race.hint() }
}

pub action start(setup: Setup) {
  skip if running

  // It's the saved race that would be lost, even if this tab has slept through its moves.
  await shared_race.catch_up()
  if await giving_up.may_replace_race() { replace_race(shared_race.new_race(setup)) }
}

// Makes a race that came by a link this browser's own, unless a person would rather keep theirs.
pub fn adopt(linked: Race) {
  await shared_race.catch_up()
  if linked != shared_race.race and await giving_up.may_replace_race() { replace_race(linked) }
}

fn replace_race(next: Race) {
  shared_race.replace_with(next)
  show_afresh()
}

pub fn open_lesson(lesson: Lesson) {
  study.open(lesson)
  show_afresh()
}

pub fn back_to_race() {
  study.close()
  shared_race.look_again()
  show_afresh()
}

// This cuts off any move that's being shown, along with its bell.
fn show_afresh() {
  drop_previews()
  stage.jump_to(pose.at_rest(@game))
}

pub action play(move: Move) {
  overlap if running

  if @choices.has(move) { await make(move) }
}

fn make(move: Move) {
  keyframes = pose.keyframes(@game, move)
  if keyframes.any(keyframe => not keyframe.arrivals.is_empty()) { bell.get_ready() }
  if study.is_open() {
    if not study.play(move) { return }
  } else {
    if not await shared_race.play(move) { return }
  }

  drop_previews()
  stage.show(keyframes)
}

pub action undo() {
  overlap if running

  if study.is_open() {
    if not @can_undo { return }
    study.undo()
  } else {
    if not await shared_race.undo() { return }
  }

  show_change()
}

// Shows a change that isn't played out as a move: an Undo, or whatever another tab has done.
pub fn show_change() {
  drop_previews()
  settle()
}

// Brings the picture back to the game as it stands.
pub fn settle() {
  @pointed = none
  @tapped = none
  stage.show([Keyframe { pose: pose.at_rest(@game), time: 400ms }])
}

task show_first_position { stage.jump_to(pose.at_rest(@game)) }

task reply {
  run while @is_pages_turn and not stage.is_moving and not @is_in_lesson
  restart on shared_race.race

  await sleep(pause_before_reply(shared_race.last_changed_in))
  await make(shared_race.race.reply() else return)
}

task reply_in_lesson {
  run while @is_pages_turn and not stage.is_moving and @is_in_lesson
  restart on study.current

  await sleep(pause_before_reply(:this_tab))
  await make(study.current?.reply() else return)
}
