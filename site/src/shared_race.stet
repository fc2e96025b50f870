// The race that all of this browser's tabs share: its save, and each way of changing it.
import storage
import ./game { Move }
import ./other_tabs
import ./race { Race, Setup }
import ./saving { Loss, SavedRace }
import ./session
import ./study

const save_key = "race"

live slot = storage.slot(save_key, SavedRace { setup: Setup {}, seed: 0, moves: [] })
live shared = other_tabs.shared_save(save_key, @slot, on.outside_change: follow_another_tab())

pub var race: Race = if @slot.found is some(saved) {
  saving.unpack(saved)
} else {
  new_race(Setup {})
}

// What couldn't be opened of the save, until a person next changes the race.
pub var loss: Loss? = if @slot.is_unreadable {
  :unreadable
} else {
  saving.loss_from(@slot.value, @race)
}

pub type Tab = this_tab | another_tab

// Where the race's latest move, Undo or replacement was made.
pub var last_changed_in = Tab.this_tab

pub fn new_race(setup: Setup) -> Race { Race(setup, Random.below(1_000_000)) }

fn save(is_by_person: Bool = true) {
  if is_by_person { @loss = none }
  @last_changed_in = :this_tab
  _ = @shared.set(SavedRace { ..saving.pack(@race), earlier_loss: @loss })
}

// Takes up a race that another tab has saved, in place of any moves that this one couldn't save.
fn follow_another_tab() {
  saved = @shared.found else return
  @race = saving.unpack(saved)
  @loss = saving.loss_from(saved, @race)
  @last_changed_in = :another_tab

  // No press of this tab's has led here, so the session has to be told.
  if not study.is_open() { session.show_change() }
}

pub fn look_again() { @shared.look_again() }

pub fn catch_up() { await @shared.catch_up() }

// What has come between a press and its save, while this tab was catching up.
type Meanwhile = nothing | own_change | another_tabs_change | lesson

// A move or an Undo was meant for the race on the screen, and would erase a newer one. So each
// calls this first, and goes by the answer.
fn wait_to_save() -> Meanwhile {
  shown = copy @race
  await catch_up()
  if study.is_open() { return :lesson }
  if @race == shown { return :nothing }
  if @last_changed_in == :this_tab { :own_change } else { :another_tabs_change }
}

// Returns false if the move was dropped, or isn't allowed.
pub fn play(move: Move) -> Bool {
  if await wait_to_save() != :nothing { return false }
  is_by_person = @race.is_person(@race.game().turn)
  if not @race.play(move) { return false }
  save(is_by_person: is_by_person)
  true
}

// Returns false if the Undo was dropped, or there's nothing to take back.
pub fn undo() -> Bool {
  // This tab's own change doesn't cancel it, so two quick presses both count.
  if await wait_to_save() is :another_tabs_change | :lesson { return false }
  if not @race.can_undo() { return false }
  @race.undo()
  save()
  true
}

// The caller has to catch up first, and to ask `giving_up.may_replace_race`.
pub fn replace_with(next: Race) {
  study.close()
  @race = next
  save()
}
