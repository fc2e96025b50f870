import json
import test_tabs { BrowserTab, css, open_tab, wait }
import ./helpers { neck_and_neck, trading_cars }
import ./page_helpers {
  is_asking, make_move, open_saved, open_with_friend, reload_with, saved_race, start_game,
}
import ./saving { SavedRace }

with test_tabs

test "N and then Enter doesn't throw away a game" {
  tab = open_saved(neck_and_neck()[..12])
  tab.press("n")
  tab.press("enter")
  expect saved_race(tab).moves.size == 12
  expect is_asking(tab) and tab.is_focused("Keep playing")
}

// Each kind of game, and whether it would be a loss to replace it.
fn kinds_of_game() -> List<(SavedRace, Bool)> {
  friend = SavedRace { setup: Setup { skill: none }, seed: 1, moves: [] }
  page = SavedRace { ..friend, setup: Setup { first: :jade }, moves: [:drive(:iris, -1)] }
  [
    (friend, false),
    (SavedRace { ..friend, moves: [:drive(:pearl, 1)] }, true),
    (SavedRace { ..friend, moves: trading_cars(7) }, true),
    (SavedRace { ..friend, moves: trading_cars(8) }, false),
    (SavedRace { ..friend, moves: neck_and_neck() + [:drive(:rose, 2)] }, false),
    (page, false),
    (SavedRace { ..page, setup: Setup { first: :jade, skill: none } }, true),
    (SavedRace { ..page, moves: page.moves + [:drive(:pearl, 1)] }, true),
  ]
}

// How the tab comes by the game. If it's asleep, it still shows an earlier one that has ended.
type Way = loaded | heard | asleep | asleep_and_plays_again

test "however a game is started, it asks first just if a person has moved in an unfinished one" {
  set_time_limit(240s)
  (saved, is_at_stake) = kinds_of_game()[each(0..kinds_of_game().size)]
  answers: List<Text> = if is_at_stake {
    ["Keep playing", "escape", "Give it up"]
  } else {
    ["none"]
  }

  for way in Way.all {
    for answer in answers {
      tab = open_saved(trading_cars(8), skill: none, seed: 2)
      if way == :loaded { reload_with(tab, saved) }
      if way != :asleep_and_plays_again {
        tab.click("New game")
        tab.click("The Orangery")
      }

      tab.store(:local, "race", json.encode(saved), is_heard: way == :heard)
      tab.click(if way == :asleep_and_plays_again { "Play again" } else { "Start" })
      expect is_asking(tab) == is_at_stake
      if is_at_stake {
        expect saved_race(tab) == saved
        if answer == "escape" { tab.press(answer) } else { tab.click(answer) }
      }

      now = saved_race(tab)
      if is_at_stake and answer != "Give it up" {
        expect now == saved and tab.is_visible("Moves so far ({saved.moves.size})")
      } else {
        expect now.moves.is_empty() and now.seed != saved.seed
        expect (now.setup.hotel == :orangery) == (way != :asleep_and_plays_again)
      }

      expect tab.count(css("dialog")) == 0
      tab.close()
    }
  }
}

test "N, Enter and Enter keeps a game, and one that's been given up makes way for a new one" {
  tab = open_with_friend()
  make_move(tab, "Drive A to floor 5")
  expect tab.texts(css(".news p")) == ["Gold: A climbs to floor 5, and F sinks to floor 3."]
  for key in ["n", "enter", "enter"] { tab.press(key) }
  expect tab.is_visible("Moves so far (1)")
  tab.reload()
  expect tab.is_visible("Moves so far (1)")

  for key in ["n", "enter"] { tab.press(key) }
  tab.click("Give it up")
  second = saved_race(tab)
  expect second.moves.is_empty()
  for key in ["n", "enter"] { tab.press(key) }
  expect not is_asking(tab) and saved_race(tab).seed != second.seed
}

test "Start asks about a move that another tab has made since the dialog was opened" {
  (tab, other) = (open_with_friend(), open_tab("/"))
  tab.click("New game")
  make_move(other, "Drive A to floor 5")
  tab.click("Start")
  expect is_asking(tab) and other.is_visible("Jade's turn")
  tab.click("Give it up")
  expect other.is_visible("Gold's turn")
}

test "a game that couldn't be saved is asked about too" {
  tab = open_with_friend()
  tab.set_storage_full(true)
  make_move(tab, "Drive A to floor 5")
  start_game(tab, [])
  expect is_asking(tab)
}
