import icons { Icon }
import widgets/dialog
import widgets/shortcuts { Command }
import ./activity
import ./attempt { Attempt }
import ./bell { BellSwitch }
import ./board { Board }
import ./controls { Controls }
import ./copier { BrowserCopier, Copier }
import ./dragging
import ./finale { LessonResult, Result }
import ./help { Help }
import ./journey
import ./lesson { Lesson }
import ./lesson_views { Brief, LessonList }
import ./link_opening { LinkRefusal, link_opener }
import ./logbook { Logbook }
import ./marks
import ./new_game { NewGame }
import ./news { News }
import ./notebook { Notebook }
import ./opponent
import ./other_tabs
import ./previews
import ./race { Race }
import ./scores { Scores }
import ./session
import ./shared_race
import ./sharing { CopyLink }
import ./speaker { BrowserSpeaker, Speaker }
import ./stage
import ./study
import ./words

with Speaker = BrowserSpeaker {}, Copier = BrowserCopier {}

// No handler or task picks a strength of its own, apart from the hint's. That the hint is the
// manager's move, and is shown and not played, is only tested.
claim never uses opponent.choose except [Race.reply, Race.plan, activity.take_hint]
claim never uses journey.plan except [Race.plan]

// A race is replaced only by code that has found it not to be at stake, or has had it given up.
claim before shared_race.replace_with(_) {
  Race.is_at_stake returned false or dialog.confirm returned true
}

// The game is saved only by code that has found no lesson to be open, or has closed it.
claim before shared_race.save(_) { study.is_open returned false or study.close called }
claim never uses Storage.set except [shared_race.save, study.save, bell.BellSwitch]

// The game and the awards are saved only by code that has waited to hear the other tabs.
claim before shared_race.save(_) { other_tabs.hear returned _ }
claim before study.save() { other_tabs.hear returned _ }

// Only the picture rings the bell.
claim never uses bell.ring except [stage.show]

type Action = undo | hint | new_game | lessons | help | let_go

// This isn't a constant, because the prover can't follow how a constant's keys are checked.
fn commands() -> List<Command<Action>> {
  [
    Command { id: :undo, label: "Undo", keys: "u" },
    Command { id: :hint, label: "Hint", keys: "h" },
    Command { id: :new_game, label: "New game", keys: "n" },
    Command { id: :lessons, label: "Lessons", keys: "l" },
    Command { id: :help, label: "Rules", keys: "?" },
    Command { id: :let_go, label: "Let go of a car", keys: "escape" },
  ]
}

var is_setting_up = false
var is_listing_lessons = false
var is_helping = false

// Nothing reads this. Making it starts the watch on the address bar.
live links = link_opener(on.close_dialogs: close_dialogs())

fn close_dialogs() {
  @is_setting_up = false
  @is_listing_lessons = false
  @is_helping = false
}

fn perform(action: Action) {
  // Any command ends a drag, since a dialog would hide the pointer's release from the picture.
  dragging.cancel()
  match action {
    :undo => session.undo()
    :hint => previews.hint()
    :help => @is_helping = true
    :let_go => {}
    :lessons => {
      study.look_again()
      @is_listing_lessons = true
    }
    :new_game => {
      session.leave_lesson()
      @is_setting_up = true
    }
  }
}

fn open_lesson(lesson: Lesson) {
  @is_listing_lessons = false
  session.open_lesson(lesson)
  Window.focus("lesson-title")
  session.scroll_to_top()
}

view Page() {
  var keys = shortcuts.Listener()

  fn press(key: KeyEvent) {
    // A key that's held down counts once, or U would take back the whole game in a second.
    if key.repeat { return }
    if @keys.press(key, commands()) is some(action) { perform(action) }
  }

  <div
    role="presentation"
    on.keydown={press(event)}
    on.pointerdown={marks.note_press(event)}
    on.click={previews.forget_tap()}
  >
    <main>
      <header>
        <h1>"Counterweights " <em>"in Glass"</em></h1>
        <BellSwitch/>
      </header>
      <div class="stage">
        <Board game={activity.game} pose={stage.shown}/>
      </div>
      <Panel/>
      if @is_setting_up {
        <NewGame
          current={shared_race.race.setup}
          on.start={
            session.start(value)
            @is_setting_up = false
          }
          on.close={@is_setting_up = false}
        />
      }
      if @is_listing_lessons {
        <LessonList
          earned={study.earned}
          on.open={open_lesson(value)}
          on.close={@is_listing_lessons = false}
        />
      }
      if @is_helping {
        <Help commands={commands()} on.close={@is_helping = false}/>
      }
      <dialog.ConfirmDialog/>
    </main>
  </div>
}

view Panel() {
  live standing = activity.standing

  <div class="panel" id="panel">
    <LinkRefusal/>
    match activity.current {
      :race(race) => <RaceHeader race={race}/>
      :lesson(attempt) => <LessonHeader attempt={attempt}/>
    }
    <Scores game={activity.game} is_over={@standing.is_over} rival={@standing.rival}/>
    <News/>
    if not @standing.is_over { <Controls game={activity.game}/> }
    <Toolbar/>
    if activity.current is :race(race) {
      <CopyLink/>
      if race.setup.skill is some(skill) and not @standing.is_over {
        <Notebook race={race} skill={skill}/>
      }
    }
    if not @standing.history.moves.is_empty() { <Logbook history={@standing.history}/> }
  </div>
}

view RaceHeader(race: Race) {
  if session.shows_result {
    <Result race={race} on.again={session.start(race.setup)} on.change_game={perform(:new_game)}/>
  }
  if shared_race.loss is some(loss) {
    <p class="alert warning" role="alert">{words.notice(loss)}</p>
  }
}

view LessonHeader(attempt: Attempt) {
  if session.shows_result {
    <LessonResult attempt={attempt} on.open={open_lesson(value)} on.list={perform(:lessons)}/>
  }
  <Brief attempt={attempt} on.leave={session.leave_lesson()}/>
}

view Toolbar() {
  <div class="toolbar">
    <button class="ghost" disabled={not activity.standing.can_undo} on.click={perform(:undo)}>
      <Icon name={icons.undo_2}/>"Undo"
    </button>
    <button class="ghost" disabled={activity.choices.is_empty()} on.click={perform(:hint)}>
      <Icon name={icons.lightbulb}/>"Hint"
    </button>
    <button class="ghost" on.click={perform(:help)}><Icon name={icons.book_open}/>"Rules"</button>
    <button class="ghost" on.click={perform(:lessons)}>
      <Icon name={icons.graduation_cap}/>"Lessons"
    </button>
    <button class="ghost" on.click={perform(:new_game)}>
      <Icon name={icons.building_2}/>"New game"
    </button>
  </div>
}
