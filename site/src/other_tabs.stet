// Sharing a save with the browser's other tabs. The race and the awards are both kept in this way.
import json { Json }
import storage

// A value that any tab may save. `on.outside_change` runs when this tab takes up another's save.
// The caller makes the slot, since Stet guards old saves only if a slot's key is a constant.
pub helper shared_save<T: Json + Copy + Owned>(key: Str, slot: storage.slot<T>, on.outside_change) {
  // A slot whose save has failed no longer takes other tabs' saves. So once the page has opened,
  // the slot only writes, and what's saved is read straight from storage.
  live watcher = storage.watch(key, on.outside_change: look_again())

  // The save as this tab last saw it. Any other text was saved by another tab.
  var known_text: Text? = Storage.get(:local, key)

  // The newest save that this tab could read, or none if nothing is saved.
  pub var found: T? = slot.found

  // Takes up any save that this tab has slept through. That's enough for showing it, but not for
  // saving over it.
  pub fn look_again() {
    text = Storage.get(:local, key)
    if text == @known_text { return }
    @known_text = text

    // A text that can't be read is passed over, so that it costs this tab nothing.
    @found = if text is some(saved) { json.try_decode<T>(saved) else return } else { none }
    on.outside_change()
  }

  // Takes up a save that came while this tab was busy, too. It has to come before every `set`.
  pub fn catch_up() {
    await hear()
    look_again()
  }

  // Returns false if storage wouldn't take it, which the slot tells the person.
  pub fn set(value: T) -> Bool {
    slot.set(value)
    @known_text = Storage.get(:local, key)
    if slot.has_failed { return false }
    @found = value
    true
  }
}

// If listening takes longer than this, the tab was busy meanwhile, and may have missed a save.
const longest_listen = 20ms

// A tab that's hidden or very slow is always late, and has to save some time.
const max_listens = 4

var times_asked = 0
var times_heard = 0

// A browser tells a tab what others have saved only between its tasks, and a press that's waiting
// goes first. So after a long think, storage looks as it did before. This returns once it's up to
// date. Callers take turns, so presses keep their order.
fn hear() {
  @times_asked += 1
  turn = @times_asked
  listen()
  await until @times_heard >= turn
}

action listen() {
  queue if running

  for _ in 0..max_listens {
    start = Clock.monotonic()

    // Chromium hands over the first of several saves after one wait, and the rest after another.
    await sleep(0s)
    await sleep(0s)
    if Clock.monotonic() - start <= longest_listen { break }
  }

  @times_heard += 1
}
