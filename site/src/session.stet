// Carries out what people and the page do to a race or a lesson, and has the picture show it.
import ./activity
import ./bell
import ./building { Crew }
import ./game { Move }
import ./giving_up
import ./lesson { Lesson }
import ./pose { Keyframe }
import ./previews
import ./race { Race, Setup }
import ./shared_race { Tab }
import ./stage
import ./study

// The page could answer at once, but then its move would run into yours. The tab that moved gets to
// reply first, and another does only if that one has been hidden or closed.
table pause_before_reply(mover: Tab) -> Duration {
  :this_tab    => 450ms
  :another_tab => 3s
}

// The result isn't announced until the picture has come to rest.
pub live shows_result = activity.standing.is_over and not stage.is_moving
pub live champion: Crew? = if @shows_result { activity.game.winner() } else { none }

pub action start(setup: Setup) {
  skip if running

  // It's the saved race that would be lost, even if this tab has slept through its moves.
  await shared_race.catch_up()
  if await giving_up.may_replace_race() { replace_race(shared_race.new_race(setup)) }
}

pub fn replace_race(next: Race) {
  shared_race.replace_with(next)
  show_afresh()
}

pub fn open_lesson(lesson: Lesson) {
  study.open(lesson)
  show_afresh()
}

pub fn leave_lesson() {
  if activity.current is :race(_) { return }
  study.close()
  shared_race.look_again()
  show_afresh()
  scroll_to_top()
}

// The button that was pressed may be far below the hotel. It's the page that scrolls on an upright
// phone, and the panel elsewhere.
pub fn scroll_to_top() {
  Window.scroll("panel", 0, 0)
  Window.scroll("html", 0, 0)
}

// This cuts off any move that's being shown, along with its bell.
fn show_afresh() {
  previews.drop_all()
  stage.jump_to(pose.at_rest(activity.game))
}

pub action play(move: Move) {
  overlap if running

  if activity.choices.has(move) { await make(move) }
}

fn make(move: Move) {
  keyframes = pose.keyframes(activity.game, move)
  if keyframes.any(keyframe => not keyframe.arrivals.is_empty()) { bell.get_ready() }
  if not await activity.play(move) { return }
  previews.drop_all()
  stage.show(keyframes)
}

pub action undo() {
  overlap if running

  if await activity.undo() { show_change() }
}

// Shows a change that isn't played out as a move: an Undo, or whatever another tab has done.
pub fn show_change() {
  previews.drop_all()
  settle()
}

// Brings the picture back to the game as it stands.
pub fn settle() {
  previews.drop_all_but_hint()
  stage.show([Keyframe { pose: pose.at_rest(activity.game), time: 400ms }])
}

task show_first_position { stage.jump_to(pose.at_rest(activity.game)) }

task reply {
  run while activity.is_pages_turn and not stage.is_moving
  restart on activity.current

  await sleep(pause_before_reply(activity.standing.last_changed_in))
  await make(activity.reply() else return)
}
