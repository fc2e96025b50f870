import random
import test_tabs { BrowserTab, becomes_true, css, open_tab, wait }
import ./building { cars }
import ./helpers { draw_or_lose, moves_of, neck_and_neck, trading_cars }
import ./opponent { Skill }
import ./words
import ./page_helpers {
  car_floors, link_to, lit_lamps, make_move, mute, notices, open_saved, open_with_friend,
  play_and_wait_for_reply, saved_race, start_game,
}

with test_tabs

test "a reload keeps the game, its setup and what can be undone" {
  tab = open_tab("/")
  start_game(tab, ["The Orangery", "A friend"])
  make_move(tab, "Drive B to floor 4")
  make_move(tab, "Drive E to floor 2")
  tab.reload()
  expect car_floors(tab) == [4.0, 4.0, 3.0, 2.0, 2.0, 4.0]
  expect tab.texts(css(".hotel-name")) == ["The Orangery"]
  tab.click("Undo")
  tab.reload()
  expect car_floors(tab) == [4.0, 4.0, 4.0, 2.0, 0.0, 4.0] and tab.is_visible("Jade's turn")
}

test "the page gives the same reply after Undo, and after a reload" {
  tab = open_tab("/")
  start_game(tab, ["Bellhop"])
  play_and_wait_for_reply(tab, "Drive B to floor 4")
  first = saved_race(tab)
  expect first.moves.size == 2 and first.seed != 0
  for is_reloaded in [false, true] {
    tab.click("Undo")
    if is_reloaded { tab.reload() }
    wait(1s)
    expect saved_race(tab) == SavedRace { ..first, moves: [] }
    play_and_wait_for_reply(tab, "Drive B to floor 4")
    expect saved_race(tab) == first
  }
}

test "a new game is saved before anyone moves, and has new luck" {
  tab = open_saved([:drive(:rose, 2), :drive(:iris, -1)], seed: 1)
  start_game(tab, ["The Belvedere", "Manager"])
  tab.click("Give it up")
  saved = saved_race(tab)
  expect saved.setup == Setup { hotel: :belvedere, first: :gold, skill: :manager }
  expect saved.moves.is_empty() and saved.seed != 1
}

test "the page still replies after a reload in the middle of your move" {
  tab = open_tab("/")
  tab.click("Drive B to floor 4")
  tab.reload()
  wait(3s)
  expect tab.is_visible("Your turn") and tab.is_enabled("Undo")
}

test "a saved game is cut short at a move that breaks the rules" {
  tab = open_saved([:drive(:rose, 2), :drive(:rose, 2), :drive(:iris, -1)], skill: none)
  expect car_floors(tab) == [4.0, 4.0, 8.0, 6.0, 0.0, 4.0] and tab.is_visible("Jade's turn")
}

test "a save that can't be read gives a new game" {
  tab = open_with_friend()
  tab.store(:local, "race", `{"moves": [{"drive": ["rose", 9]}]}`, is_heard: false)
  tab.reload()
  expect car_floors(tab) == [4.0, 0.0, 8.0, 8.0, 0.0, 4.0] and tab.is_visible("Your turn")
}

test "a move in a tab that was left open doesn't erase what was played in another" {
  old_tab = open_with_friend()
  tab = open_tab("/")
  make_move(tab, "Drive B to floor 4")
  make_move(tab, "Drive E to floor 2")
  make_move(old_tab, "Drive A to floor 5")
  expect saved_race(tab).moves == [:drive(:rose, 2), :drive(:iris, -1), :drive(:pearl, 1)]
}

fn expect_race(tab: BrowserTab, race: Race) {
  expect saved_race(tab) == pack(race)
  expect_shown(tab, race)
}

fn expect_shown(tab: BrowserTab, race: Race) {
  expect tab.attribute(css(".board"), "aria-label") == words.description(race.game())
  expect car_floors(tab) == cars.map(car => F64(race.game().floor(car)))
}

test "any mix of moves, Undo, reloads and new games in three tabs makes one game" {
  set_time_limit(240s)
  skill: Skill? = each(none, some(Skill.bellhop))
  tabs = [open_saved([], skill: skill), open_tab("/"), open_tab("/")]
  mute(tabs[0])
  var rng = random.new(1), race = unpack(saved_race(tabs[0]))
  for _ in 0..40 {
    for tab in tabs { tab.set_frame_rate(4) }
    (tab, moves) = (tabs[rng.below(tabs.size)], race.moves())
    match rng.below(12) {
      0 => tab.reload()
      1 => {
        start_game(tab, [])
        if race.is_at_stake() { tab.click("Give it up") }
        race = Race(race.setup, saved_race(tab).seed)
      }
      choice if choice < 4 or moves.is_empty() => {
        tab.press("u")
        race.undo()
      }
      else => {
        move = moves[rng.below(moves.size)]
        tab.click(words.command(race.game(), move))
        _ = race.play(move)
        if race.reply() is some(reply) { _ = race.play(reply) }
      }
    }

    wait(7s)
    for other in tabs { expect_race(other, race) }
  }
}

test "as storage fills and empties, each tab shows the newest save and its own moves since" {
  set_time_limit(240s)
  tabs = [open_saved([], skill: none), open_tab("/"), open_tab("/")]
  var rng = random.new(each(0..3)), saved = unpack(saved_race(tabs[0])), is_full = false
  var shown = List.filled(tabs.size, saved)
  mute(tabs[0])
  for _ in 0..40 {
    if rng.below(3) == 0 { is_full = not is_full }
    for tab in tabs {
      tab.set_storage_full(is_full)
      tab.set_frame_rate(4)
    }

    index = rng.below(tabs.size)
    (tab, before, moves) = (tabs[index], copy shown[index], shown[index].moves())
    match rng.below(8) {
      0 => {
        tab.reload()
        shown[index] = saved
      }
      1 => {
        shown[index] = Race(saved.setup, rng.below(1000))
        tab.visit(link_to(shown[index]))
        if before.is_at_stake() { tab.click("Give it up") }
      }
      choice if choice < 4 or moves.is_empty() => {
        tab.press("u")
        shown[index].undo()
      }
      else => {
        move = moves[rng.below(moves.size)]
        tab.click(words.command(before.game(), move))
        _ = shown[index].play(move)
      }
    }

    if not is_full and shown[index] != before and shown[index] != saved {
      saved = shown[index]
      shown.fill(saved)
    }

    wait(3s)
    expect saved_race(tab) == pack(saved)
    for number, race in shown { expect_shown(tabs[number], race) }
  }
}

test "a tab that has slept through a save shows it, and doesn't save over it" {
  set_time_limit(120s)
  has_failed = each(false, true)
  for change in ["move", "undo", "reply"] {
    tab = open_saved([:drive(:rose, 2), :drive(:iris, -1)])
    if has_failed {
      tab.set_storage_full(true)
      play_and_wait_for_reply(tab, "Drive B to floor 2")
      tab.click("Undo")
      wait(1s)
    }

    if change == "reply" { tab.click("Drive A to floor 5") }
    tab.set_storage_full(false)

    newer = SavedRace { ..saved_race(tab), moves: [:drive(:pearl, -2), :drive(:iris, -2)] }
    tab.store(:local, "race", json.encode(newer), is_heard: false)
    if change == "move" { tab.click("Drive A to floor 5") }
    if change == "undo" { tab.click("Undo") }
    wait(7s)
    expect_race(tab, unpack(newer))
    tab.close()
  }
}

test "\"Give it up\" asks again if the tab has slept through a person's change, but not a reply" {
  tab = open_saved([:drive(:rose, 2)])
  start_game(tab, [])
  is_reply = each(true, false)
  moves: List<Move> = [:drive(:rose, if is_reply { 2 } else { 1 }), :drive(:iris, -1)]
  newer = SavedRace { ..saved_race(tab), moves }
  tab.store(:local, "race", json.encode(newer), is_heard: false)
  tab.click("Give it up")
  if not is_reply {
    wait(1s)
    expect_race(tab, unpack(newer))
    tab.click("Give it up")
  }

  expect saved_race(tab).moves.is_empty() and tab.count(css("dialog")) == 0
}

test "the page still replies if the save that it slept through leaves it to move" {
  tab = open_saved([])
  tab.set_reduced_motion(true)
  tab.click("Drive A to floor 5")
  newer = SavedRace { ..saved_race(tab), moves: [:drive(:pearl, -2)] }
  tab.store(:local, "race", json.encode(newer), is_heard: false)
  wait(7s)
  expect saved_race(tab).moves.size == 2 and saved_race(tab).moves.starts_with(newer.moves)
}

test "the page replies in the tab that moved, or in another if that one has been closed" {
  set_time_limit(120s)
  (tab, other) = (open_saved([]), open_tab("/"))
  tab.click("Drive B to floor 4")
  expect becomes_true(3s, () => saved_race(tab).moves.size == 2)
  expect car_floors(tab)[1] == 4.0

  wait(3s)
  tab.click("Drive B to floor 2")
  tab.close()
  wait(7s)
  expect saved_race(other).moves.size == 4 and other.is_visible("Your turn")
}

test "a game goes on while it can't be saved, and is saved whole once it can" {
  tab = open_saved([], skill: none)
  tab.set_storage_full(true)
  make_move(tab, "Drive B to floor 4")
  make_move(tab, "Drive E to floor 2")
  expect tab.has_text(css("body"), "couldn't be saved")
  tab.hide()
  tab.show()
  tab.set_storage_full(false)
  make_move(tab, "Drive A to floor 5")
  expect saved_race(tab).moves == [:drive(:rose, 2), :drive(:iris, -1), :drive(:pearl, 1)]
}

test "moves that couldn't be saved stay, and are saved with the next that there's room for" {
  tab = open_with_friend()
  tab.set_storage_full(true)
  for move in ["Drive A to floor 5", "Drive E to floor 2"] { make_move(tab, move) }
  expect tab.is_visible("Moves so far (2)")
  tab.set_storage_full(false)
  make_move(tab, "Drive A to floor 4")
  tab.reload()
  expect tab.is_visible("Moves so far (3)") and tab.is_visible("Jade's turn")
}

test "a game that another tab has saved wins over a move that couldn't be saved" {
  (tab, other) = (open_with_friend(), open_tab("/"))
  mute(tab)
  tab.set_storage_full(true)
  make_move(tab, "Drive A to floor 5")
  expect tab.has_text(css("body"), "couldn't be saved")
  tab.set_storage_full(false)
  other.visit("/#cbaken-1_35600490")
  wait(1s)
  expect tab.texts(css(".hotel-name")) == ["The Orangery"] and tab.is_visible("Moves so far (3)")

  make_move(tab, "Drive A to the roof")
  for is_reloaded in [false, true] {
    for each_tab in [tab, other] {
      if is_reloaded { each_tab.reload() }
      expect each_tab.is_visible("Moves so far (4)")
      expect lit_lamps(each_tab) == (1, 0)
    }
  }
}

test "an unsaved move goes if another tab moves and undoes, and is saved when it's made again" {
  (tab, other) = (open_with_friend(), open_tab("/"))
  tab.set_storage_full(true)
  make_move(tab, "Drive A to floor 5")
  expect tab.has_text(css("body"), "couldn't be saved")
  tab.set_storage_full(false)
  make_move(other, "Drive B to floor 4")
  other.click("Undo")
  wait(1s)
  expect car_floors(tab) == [4.0, 0.0, 8.0, 8.0, 0.0, 4.0] and tab.count(css(".logbook")) == 0

  make_move(tab, "Drive A to floor 5")
  expect not tab.has_text(css("body"), "couldn't be saved")
  for is_reloaded in [false, true] {
    for each_tab in [tab, other] {
      if is_reloaded { each_tab.reload() }
      expect each_tab.is_visible("Moves so far (1)")
      expect car_floors(each_tab) == [5.0, 0.0, 8.0, 8.0, 0.0, 3.0]
    }
  }
}

test "a save that an earlier visit wrote is still read, with every kind of move" {
  tab = open_tab("/")
  setup = `"setup":{"hotel":"orangery","first":"gold","skill":"manager"},"seed":1`
  moves = `{"drive":["rose",1]},{"drive":["iris",-1]},{"transfer":[1,4]},{"drive":["pearl",-1]}`
  text = `{` + setup + `,"moves":[` + moves + `,{"reconnect":[0,2]}]}`
  tab.store(:local, "race", text, is_heard: false)
  tab.reload()
  expect car_floors(tab) == [3.0, 2.0, 3.0, 3.0, 2.0, 5.0]
  expect tab.is_visible("Moves so far (5)") and tab.is_visible("The manager is thinking…")
}

test "a save that's cut short says so, until the next move" {
  var moves: List<Move> = copy draw_or_lose()[..10]
  moves[4] = :transfer(2, 3)
  tab = open_saved(moves, skill: none)
  expect tab.is_visible("Moves so far (4)")
  expect notices(tab) == ["The saved game couldn't be played past move 4."]
  tab.click("Drive B to floor 4")
  expect notices(tab) == []
}

fn save_text(moves: [Move]) -> Text {
  json.encode(SavedRace { setup: Setup { skill: none }, seed: 1, moves })
}

// Each way in which a save can be whole or not, and what the page should say of it.
fn kinds_of_save() -> List<(Text, List<Text>)> {
  won = neck_and_neck() + [:drive(:rose, 2)]
  unreadable: List<Text> = ["The saved game couldn't be read, so this is a new one."]
  [
    (save_text([]), []),
    (save_text(won), []),
    (save_text(trading_cars(8)), []),
    (save_text([:transfer(2, 3)]), ["The saved game couldn't be played past move 0."]),
    (save_text(won[..3] + [:drive(:rose, -1)]), ["The saved game couldn't be played past move 3."]),
    (save_text(won + [:drive(:iris, -2)]), ["The saved game couldn't be played past move 19."]),
    (save_text(trading_cars(40)), ["The saved game couldn't be played past move 8."]),
    (save_text(won).first_bytes(90), unreadable),
    (save_text(won).replace("rose", "ruby"), unreadable),
    ("", unreadable),
  ]
}

test "every tab tells of whatever a save has lost, until the game changes in any of them" {
  (text, said) = kinds_of_save()[each(0..kinds_of_save().size)]
  tab = open_tab("/")
  expect notices(tab) == []
  tab.store(:local, "race", text, is_heard: false)
  tab.reload()
  other = open_tab("/")
  for key in ["h", "n", "escape"] { tab.press(key) }
  wait(1m)
  expect notices(tab) == said and notices(other) == said

  if tab.is_enabled("Undo") { tab.click("Undo") } else { start_game(tab, []) }
  expect notices(tab) == [] and notices(other) == []
}

test "a save from an older tab that has played on past a draw opens at the draw" {
  tab = open_with_friend()
  tab.store(:local, "race", save_text(trading_cars(40)))
  expect tab.texts(css(".news strong")) == ["Drawn game"]
  expect notices(tab) == ["The saved game couldn't be played past move 8."]
}

test "the page's reply leaves the notice in every tab, and a person's next change clears it" {
  set_time_limit(120s)
  said: List<Text> = ["The saved game couldn't be played past move 3."]
  tab = open_saved(moves_of("B4 F>A BR") + [:transfer(2, 3)])
  other = open_tab("/")
  expect notices(tab) == said and tab.is_visible("Moves so far (3)")
  wait(3s)
  expect tab.is_visible("Moves so far (4)") and other.is_visible("Moves so far (4)")
  expect notices(tab) == said and notices(other) == said
  other.reload()
  expect notices(other) == said

  tab.click(each("Drive B to floor 4", "Undo"))
  expect notices(tab) == [] and notices(other) == []
  wait(4s)
  other.reload()
  expect notices(tab) == [] and notices(other) == []
}
