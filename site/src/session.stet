// The race or the lesson that's on the screen, and what people and the page do to it.
import storage
import widgets/dialog
import ./bell
import ./building { Crew }
import ./game { Move }
import ./lesson { Lesson }
import ./other_tabs
import ./pose { Keyframe }
import ./race { Race, Setup }
import ./saving
import ./stage
import ./study

// The page could answer at once, but then its move would run into yours.
const pause_before_reply = 450ms

// The tab that moved gets to reply first. Another does only if that one has been hidden or closed.
const pause_for_another_tab = 3s

const save_key = "race"

live slot = storage.slot(save_key, saving.SavedRace { setup: Setup {}, seed: 0, moves: [] })
live shared = other_tabs.shared_save(save_key, @slot, on.outside_change: follow_another_tab())

pub var race: Race = if @shared.found is some(found) {
  saving.unpack(found)
} else {
  new_race(Setup {})
}

// What couldn't be opened of the save, until a person next changes the race.
pub var loss: saving.Loss? = if @shared.is_unreadable {
  :unreadable
} else if @shared.found is some(found) {
  saving.loss_from(found, @race)
} else {
  none
}

// Whether the latest change to the race was made in another tab.
var is_following = false

// While a lesson is open, these are about the lesson, and the race is set aside.
pub live is_in_lesson = study.current is not none
pub live history = study.current?.history else @race.history
pub live game = @history.game()
pub live is_over = if @is_in_lesson { study.verdict is not none } else { @race.is_over() }
pub live can_undo = if @is_in_lesson { not @history.moves.is_empty() } else { @race.can_undo() }

fn is_person(crew: Crew) -> Bool {
  if @is_in_lesson { crew == :gold } else { @race.is_person(crew) }
}

pub live is_pages_turn = not @is_over and not is_person(@game.turn)

// All that people have chosen and played. A reply of the page's doesn't change it.
pub live doings =
  (study.current?.lesson, @race.setup, @race.seed, @history.moves_by(crew => is_person(crew)))

// The result isn't announced until the picture has come to rest.
pub live shows_result = @is_over and not stage.is_moving
pub live champion: Crew? = if @shows_result { @game.winner() } else { none }

// The moves that are on offer to whoever is at the screen.
pub live choices: List<Move> = if stage.is_moving or @is_pages_turn {
  []
} else {
  study.current?.moves() else @race.moves()
}

// The move that the pointer or the focus is on.
var pointed: Move? = none
var hinted: Move? = none

// The move whose mark a finger has tapped once.
var tapped: Move? = none

// The move that's being previewed.
pub live aimed: Move? = [@pointed, @tapped, @hinted].filter_map(move => move).first()
pub live shows_hint = @pointed is none and @tapped is none and @hinted is not none

pub fn aim(move: Move?) { @pointed = @choices.first_where(choice => choice == move) }

// A finger can't point at a mark, so its first tap previews the move, and its second makes it.
pub fn tap(move: Move) {
  if @tapped == move { return play(move) }
  @pointed = none
  @tapped = @choices.first_where(choice => choice == move)
}

pub fn forget_tap() { @tapped = none }

fn drop_previews() {
  @pointed = none
  @tapped = none
  @hinted = none
}

pub fn hint() {
  if @choices.is_empty() { return }
  drop_previews()
  @hinted = if study.is_open() { study.take_hint() } else { @race.hint() }
}

fn new_race(setup: Setup) -> Race { Race(setup, Random.below(1_000_000)) }

fn note_change(is_by_person: Bool = true) {
  if is_by_person { @loss = none }
  @is_following = false
  _ = @shared.set(saving.SavedRace { ..saving.pack(@race), earlier_loss: @loss })
}

// Takes up a race that another tab has saved, in place of any moves that this one couldn't save.
fn follow_another_tab() {
  found = @shared.found else return
  @race = saving.unpack(found)
  @loss = saving.loss_from(found, @race)
  @is_following = true
  if @is_in_lesson { return }
  drop_previews()
  settle()
}

pub action start(setup: Setup) {
  skip if running

  // It's the saved race that would be lost, even if this tab has slept through its moves.
  await @shared.catch_up()
  if await may_replace_race() { replace_race(new_race(setup)) }
}

// Makes a race that came by a link this browser's own, unless a person would rather keep theirs.
pub fn adopt(linked: Race) {
  await @shared.catch_up()
  if linked != @race and await may_replace_race() { replace_race(linked) }
}

// A yes is about the race that was on the screen. If a person has changed that in another tab,
// it asks again.
fn may_replace_race() -> Bool {
  while @race.is_at_stake() {
    is_given_up = await dialog.confirm(
      "Give up this game?",
      accept: "Give it up",
      decline: "Keep playing",
      is_destructive: true,
    )

    if not is_given_up { return false }
    given_up = copy @doings
    await @shared.catch_up()
    if @doings == given_up { break }
  }

  true
}

fn replace_race(next: Race) {
  study.close()
  @race = next
  note_change()
  show_afresh()
}

pub fn open_lesson(lesson: Lesson) {
  study.open(lesson)
  show_afresh()
}

pub fn back_to_race() {
  study.close()
  @shared.look_again()
  show_afresh()
}

// This cuts off any move that's being shown, along with its bell.
fn show_afresh() {
  drop_previews()
  stage.jump_to(pose.at_rest(@game))
}

pub action play(move: Move) {
  overlap if running

  if @choices.has(move) { await make(move) }
}

fn make(move: Move) {
  before = copy @game
  keyframes = pose.keyframes(before, move)
  if keyframes.any(keyframe => not keyframe.arrivals.is_empty()) { bell.get_ready() }
  if study.is_open() {
    if not study.play(move) { return }
  } else {
    shown = copy @race
    await @shared.catch_up()
    if study.is_open() or @race != shown or not @race.play(move) { return }
    note_change(is_by_person: @race.is_person(before.turn))
  }

  drop_previews()
  stage.show(keyframes)
}

pub action undo() {
  overlap if running

  if study.is_open() {
    if not @can_undo { return }
    study.undo()
  } else {
    shown = copy @race
    await @shared.catch_up()

    // This tab's own change doesn't cancel it, so two quick presses both count.
    if study.is_open() or (@is_following and @race != shown) or not @can_undo { return }
    @race.undo()
    note_change()
  }

  drop_previews()
  settle()
}

// Brings the picture back to the game as it stands.
pub fn settle() {
  @pointed = none
  @tapped = none
  stage.show([Keyframe { pose: pose.at_rest(@game), time: 400ms }])
}

task show_first_position { stage.jump_to(pose.at_rest(@game)) }

task reply {
  run while @is_pages_turn and not stage.is_moving and not @is_in_lesson
  restart on @race

  await sleep(if @is_following { pause_for_another_tab } else { pause_before_reply })
  await make(@race.reply() else return)
}

task reply_in_lesson {
  run while @is_pages_turn and not stage.is_moving and @is_in_lesson
  restart on study.current

  await sleep(pause_before_reply)
  await make(study.current?.reply() else return)
}
