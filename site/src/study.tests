// What happens to the game while a lesson is open.
import json
import random
import test_tabs { BrowserTab, css, open_tab, wait }
import ./helpers { neck_and_neck }
import ./page_helpers {
  car_floors, is_asking, make_move, mute, open_lesson, open_saved, open_with_friend, play_all,
  saved_race,
}
import ./saving { SavedRace }

with test_tabs

test "a reply that was due waits for the game to come back, by its button or by a reload" {
  set_time_limit(120s)
  tab = open_tab("/")
  mute(tab)
  tab.click("Drive A to floor 5")
  wait(each(0s, 800ms))
  open_lesson(tab, 3)
  expect tab.count(css("dialog")) == 0
  play_all(tab, ["Drive C to floor 4", "Drive C to the roof"])
  expect tab.is_visible("Solved") and saved_race(tab).moves == [:drive(:pearl, 1)]

  tab.click("Back to my game")
  expect car_floors(tab) == [5.0, 0.0, 8.0, 8.0, 0.0, 3.0]
  expect tab.is_visible("The concierge is thinking…") and tab.count(css(".brief, .result")) == 0
  wait(3s)
  expect saved_race(tab).moves.size == 2 and tab.is_visible("Your turn")

  floors = car_floors(tab)
  open_lesson(tab, 3)
  tab.click("Drive C to floor 4")
  tab.reload()
  wait(3s)
  expect car_floors(tab) == floors and tab.is_visible("Moves so far (2)")
  expect tab.count(css(".brief")) == 0
}

test "another tab's moves don't disturb a lesson, and New game asks about them" {
  set_time_limit(120s)
  (tab, other) = (open_with_friend(), open_tab("/"))
  mute(tab)
  open_lesson(tab, 5)
  play_all(tab, ["Reconnect A and B"])
  tab.hover("Drive A to the roof")
  screen = tab.screen()
  expect other.count(css(".brief")) == 0 and other.is_visible("Gold's turn")
  make_move(other, "Drive A to floor 5")
  make_move(other, "Drive E to floor 2")
  expect tab.screen() == screen
  play_all(tab, ["Drive A to the roof"])
  expect tab.is_visible("Solved")

  tab.press("n")
  expect tab.count(css(".brief")) == 0 and car_floors(tab) == car_floors(other)
  expect tab.is_visible("Moves so far (2)")
  tab.click("Start")
  expect is_asking(tab) and saved_race(tab).moves.size == 2
}

test "a tab in a lesson makes no reply for another, and comes back to a save that it slept through" {
  tab = open_saved([])
  open_lesson(tab, 4)
  newer = SavedRace { ..saved_race(tab), moves: [:drive(:pearl, -2)] }
  tab.store(:local, "race", json.encode(newer), is_heard: each(true, false))
  wait(10s)
  expect saved_race(tab) == newer
  tab.click("Back to my game")
  expect car_floors(tab) == [2.0, 0.0, 8.0, 8.0, 0.0, 6.0]
  wait(7s)
  expect saved_race(tab).moves.size == 2
}

test "a finished game and the notice about its save are set aside, and come back" {
  tab = open_saved(neck_and_neck() + [:drive(:rose, 2), :drive(:iris, -2)])
  screen = tab.screen()
  expect tab.count(css(".result, .alert")) == 2
  open_lesson(tab, 4)
  expect tab.count(css(".result, .alert, .burst")) == 0
  play_all(tab, ["Transfer from B to A"])
  tab.click("Undo")
  tab.click("Back to my game")
  expect tab.screen() == screen
}

test "no mix of moves, hints, Undo and lessons, at any moment, changes the saved game" {
  set_time_limit(240s)
  tab = open_saved([:drive(:rose, 2), :drive(:iris, -1)])
  mute(tab)
  tab.set_frame_rate(5)
  tab.click("Drive A to floor 5")
  saved = tab.stored(:local, "race")
  open_lesson(tab, 9)
  var rng = random.new(1)
  for _ in 0..120 {
    match rng.below(8) {
      0 => open_lesson(tab, 1 + rng.below(9))
      1 => tab.press("u")
      2 | 3 => {
        tab.press("h")
        if tab.count(css("button.aimed")) == 1 { tab.click(css("button.aimed")) }
      }
      else => {
        drives = css(".drives.{["pearl", "rose", "iris"][rng.below(3)]} button:last-child")
        if tab.count(drives) == 1 { tab.click(drives) }
      }
    }

    wait([100ms, 1s, 2s, 5s][rng.below(4)])
    expect tab.stored(:local, "race") == saved and tab.is_visible("Back to my game")
  }

  tab.click("Back to my game")
  expect car_floors(tab) == [5.0, 4.0, 7.0, 6.0, 2.0, 3.0] and tab.is_visible("Moves so far (3)")
}

test "the scores and the headline name a lesson's players, and then the game's again" {
  tab = open_with_friend()
  mute(tab)
  expect players(tab) == ["West wing", "East wing"]
  open_lesson(tab, 5)
  expect players(tab) == ["You", "Tutor"] and headline(tab) == "Your turn"
  play_all(tab, ["Transfer from A to B"])
  expect tab.texts(css(".news p")) == ["Jade: A takes the Rose cable, and B takes the Pearl cable."]
  expect headline(tab) == "Jade holds out"
  tab.click("Try again")
  play_all(tab, ["Reconnect A and B", "Drive A to the roof"])
  expect headline(tab) == "You win"
  tab.click("Back to my game")
  expect players(tab) == ["West wing", "East wing"] and headline(tab) == "Gold's turn"
}

// Who the scores say plays Gold, and who plays Jade.
fn players(tab: BrowserTab) -> List<Text> {
  tab.texts(css(".score.gold small")) + tab.texts(css(".score.jade small"))
}

fn headline(tab: BrowserTab) -> Text { tab.texts(css(".news strong")).join(" ") }
