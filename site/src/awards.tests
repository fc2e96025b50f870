import random
import test_tabs { BrowserTab, css, open_tab, wait }
import ./page_helpers { card, mute, notices, open_lesson, open_saved, play_all, saved_race }

with test_tabs

// The awards in the list, such as "5 star".
fn listed(tab: BrowserTab) -> List<Text> {
  tab.press("l")
  var found = List<Text>()
  for number in 1..=9 {
    medal = css("#lesson-{number} .medal")
    if tab.count(medal) > 0 {
      found.push("{number} {tab.attribute(medal, "aria-label") else ""}")
    }
  }

  tab.click("Close")
  found
}

fn open_without_bell() -> BrowserTab {
  tab = open_saved([:drive(:rose, 2), :drive(:iris, -1)])
  mute(tab)
  tab
}

fn solve_first_lesson(tab: BrowserTab) {
  open_lesson(tab, 1)
  play_all(tab, ["Drive B to the lobby"])
}

fn solve_fifth_lesson(tab: BrowserTab) {
  open_lesson(tab, 5)
  play_all(tab, ["Reconnect A and B", "Drive A to the roof"])
}

fn undo(tab: BrowserTab) {
  tab.click("Undo")
  wait(1s)
}

test "a win with no help earns a star, which a later tick doesn't replace" {
  tab = open_without_bell()
  expect listed(tab) == []
  solve_fifth_lesson(tab)
  expect card(tab) == [
    "Solved",
    "3 to 1, with a star",
    "On the fast cable, which you held, A climbed four floors at once.",
    "Next lesson",
  ]

  expect listed(tab) == ["5 star"]
  open_lesson(tab, 5)
  play_all(tab, ["Transfer from A to B"])
  undo(tab)
  play_all(tab, ["Reconnect A and B", "Drive A to the roof"])
  expect card(tab)[1] == "3 to 1, with a tick"
  tab.reload()
  expect listed(tab) == ["5 star"]
}

test "a slip earns nothing, and trying again forgives it and its hint" {
  tab = open_without_bell()
  open_lesson(tab, 2)
  tab.click("Hint")
  play_all(tab, ["Drive A to floor 1"])
  expect listed(tab) == []
  tab.click("Try again")
  tab.press("u")
  play_all(tab, ["Drive B to floor 4"])
  expect card(tab)[..2] == ["Solved", "3 to 3, with a star"] and listed(tab) == ["2 star"]
}

test "a win after Hint or Undo earns a tick, which a later star replaces" {
  tab = open_without_bell()
  open_lesson(tab, 1)
  if each(true, false) {
    tab.press("h")
  } else {
    play_all(tab, ["Drive B to floor 2"])
    expect card(tab)[0] == "That let the win slip." and tab.is_visible("Moves so far (2)")
    undo(tab)
  }

  play_all(tab, ["Drive B to the lobby"])
  expect listed(tab) == ["1 tick"]
  solve_first_lesson(tab)
  expect listed(tab) == ["1 star"]
}

test "two tabs that win at the same time both keep their stars" {
  (tab, other) = (open_without_bell(), open_tab("/"))
  open_lesson(tab, 1)
  open_lesson(other, 2)
  tab.click("Drive B to the lobby")
  other.click("Drive B to floor 4")
  expect listed(tab) == ["1 star", "2 star"] and listed(other) == ["1 star", "2 star"]
}

test "a tab that has slept through another's star doesn't erase it, or turn it into a tick" {
  elsewhere = open_tab("/", browser: "elsewhere")
  mute(elsewhere)
  solve_fifth_lesson(elsewhere)

  (tab, number) = (open_without_bell(), each(1, 5))
  open_lesson(tab, number)
  tab.store(:local, "lessons", elsewhere.stored(:local, "lessons"), is_heard: false)
  if number == 1 {
    play_all(tab, ["Drive B to the lobby"])
  } else {
    tab.press("h")
    play_all(tab, ["Reconnect A and B", "Drive A to the roof"])
  }

  expect card(tab)[0] == "Solved"
  tab.reload()
  expect listed(tab) == if number == 1 { ["1 star", "5 star"] } else { ["5 star"] }
}

test "awards that can't be read start blank, and the game is unaffected" {
  tab = open_without_bell()
  saved = saved_race(tab)
  tab.store(:local, "lessons", each("", "[3", `{"best":[["down_is_up","moon"]]}`), is_heard: false)
  tab.reload()
  expect listed(tab) == [] and tab.is_visible("Moves so far (2)")
  expect notices(tab) == []
  solve_first_lesson(tab)
  expect listed(tab) == ["1 star"] and saved_race(tab) == saved
}

test "an open tab keeps its awards if their save is spoiled, but not if it's cleared" {
  tab = open_without_bell()
  solve_fifth_lesson(tab)
  text: Text? = each(some("[3"), none)
  tab.store(:local, "lessons", text, is_heard: each(true, false))
  kept: List<Text> = if text is none { [] } else { ["5 star"] }
  expect listed(tab) == kept
  solve_first_lesson(tab)
  tab.reload()
  expect listed(tab) == ["1 star"] + kept
}

test "an award that couldn't be saved is listed, and is saved with the next" {
  tab = open_without_bell()
  tab.set_storage_full(true)
  solve_first_lesson(tab)
  expect listed(tab) == ["1 star"] and tab.has_text(css("body"), "couldn't be saved")
  tab.set_storage_full(false)
  solve_fifth_lesson(tab)
  tab.reload()
  expect listed(tab) == ["1 star", "5 star"]
}

test "a star that couldn't be saved is saved when the same lesson earns a tick" {
  tab = open_without_bell()
  tab.set_storage_full(true)
  solve_first_lesson(tab)
  expect tab.has_text(css("body"), "couldn't be saved")
  tab.set_storage_full(false)
  open_lesson(tab, 1)
  tab.click("Hint")
  play_all(tab, ["Drive B to the lobby"])
  expect card(tab)[1] == "3 to 1, with a tick"
  tab.reload()
  expect listed(tab) == ["1 star"]
}

test "a star that couldn't be saved is kept with the next, though another tab has saved its own" {
  (tab, other) = (open_without_bell(), open_tab("/"))
  tab.set_storage_full(true)
  solve_first_lesson(tab)
  if each(true, false) { tab.click("Dismiss") }
  tab.set_storage_full(false)
  open_lesson(other, 2)
  play_all(other, ["Drive B to floor 4"])
  open_lesson(tab, 3)
  play_all(tab, ["Drive C to floor 4", "Drive C to the roof"])
  for is_reloaded in [false, true] {
    for each_tab in [tab, other] {
      if is_reloaded { each_tab.reload() }
      expect listed(each_tab) == ["1 star", "2 star", "3 star"]
      expect not each_tab.has_text(css("body"), "couldn't be saved")
    }
  }
}

const winning_lines: List<(Int, List<Text>)> = [
  (1, ["Drive B to the lobby"]),
  (2, ["Drive B to floor 4"]),
  (3, ["Drive C to floor 4", "Drive C to the roof"]),
  (5, ["Reconnect A and B", "Drive A to the roof"]),
]

// What the list should show after these wins, which are written as it's read, such as "5 tick".
fn best_of(wins: [Text]) -> List<Text> {
  winning_lines.filter_map(((number, _)) => {
    ["{number} star", "{number} tick"].first_where(win => wins.has(win))
  })
}

test "as storage fills and empties, each tab lists every saved award, and its own unsaved ones" {
  set_time_limit(240s)
  tabs = [open_without_bell(), open_tab("/"), open_tab("/")]
  var rng = random.new(each(0..4)), saved = List<Text>()
  var unsaved = List.filled(tabs.size, List<Text>())
  for _ in 0..8 {
    (index, is_full, is_helped) = (rng.below(tabs.size), rng.below(2) == 0, rng.below(2) == 0)
    (tab, (number, line)) = (tabs[index], winning_lines[rng.below(winning_lines.size)])
    tab.set_storage_full(is_full)
    tab.set_frame_rate(4)
    open_lesson(tab, number)
    if is_helped { tab.press("h") }
    play_all(tab, line)
    unsaved[index].push("{number} {if is_helped { "tick" } else { "star" }}")
    if not is_full { saved.append(replace(edit unsaved[index], [])) }
    for at, own in unsaved { expect listed(tabs[at]) == best_of(saved + own) }
  }

  expect listed(open_tab("/")) == best_of(saved)
}

test "a game's opening news invites you to the lessons, until one is solved in any tab" {
  (tab, other) = (open_tab("/"), open_tab("/"))
  mute(other)
  open_lesson(other, 1)
  expect tab.has_text(css(".news"), "New here? Try a lesson.")
  other.click("Hint")
  play_all(other, ["Drive B to the lobby"])
  expect tab.texts(css(".news p")) == [
    "Bring three guests to the roof. Click an arrow or drag a car to drive it. Every climb sends a rival car down.",
  ]
}
