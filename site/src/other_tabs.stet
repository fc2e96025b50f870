// A browser tells a tab what others have saved only between its tasks, and a press that's waiting
// goes first. So after a long think, storage looks as it did before.

// If listening takes longer than this, the tab was busy meanwhile, and may have missed a save.
const longest_listen = 20ms

// A tab that's hidden or very slow is always late, and has to save some time.
const max_listens = 4

var times_asked = 0
var times_heard = 0

// Returns once this tab's storage is up to date. Callers take turns, so presses keep their order.
pub fn hear() {
  @times_asked += 1
  turn = @times_asked
  listen()
  await until @times_heard >= turn
}

action listen() {
  queue if running

  for _ in 0..max_listens {
    start = Clock.monotonic()

    // Chromium hands over the first of several saves after one wait, and the rest after another.
    await sleep(0s)
    await sleep(0s)
    if Clock.monotonic() - start <= longest_listen { break }
  }

  @times_heard += 1
}
