import test_tabs { css, open_tab, wait }
import ./helpers { moves_of, neck_and_neck, played }
import ./opponent { Skill }
import ./words
import ./page_helpers {
  car_floors, open_saved, open_with_friend, make_move, play_and_wait_for_reply, saved_race,
  start_game,
}

with test_tabs

test "the page answers a move, and offers nothing until it has" {
  tab = open_tab("/")
  tab.click("Drive B to floor 4")
  wait(1s)
  expect tab.is_visible("The concierge is thinking…") and tab.count(css(".controls button")) == 0
  wait(3s)
  expect tab.is_visible("Your turn") and tab.count(css(".controls button")) > 0
}

test "the page can go first" {
  tab = open_tab("/")
  start_game(tab, ["Manager", "Jade first"])
  expect tab.is_visible("The manager is thinking…")
  wait(3s)
  expect tab.is_visible("Your turn") and tab.is_disabled("Undo")
}

test "Undo takes back your move and the page's reply" {
  tab = open_tab("/")
  expect tab.is_disabled("Undo")
  play_and_wait_for_reply(tab, "Drive B to floor 4")
  tab.click("Undo")
  wait(3s)
  expect car_floors(tab) == [4.0, 0.0, 8.0, 8.0, 0.0, 4.0]
  expect tab.is_visible("Your turn") and tab.is_disabled("Undo")
}

test "Undo at any moment of a turn leaves no move or reply behind" {
  tab = open_tab("/")
  for delay in [100ms, 1s, 1500ms] {
    tab.click("Drive B to floor 4")
    wait(delay)
    tab.press("u")
    wait(3s)
    expect car_floors(tab) == [4.0, 0.0, 8.0, 8.0, 0.0, 4.0] and tab.is_visible("Your turn")
  }
}

test "with a friend, Undo takes back one move" {
  tab = open_with_friend()
  make_move(tab, "Drive B to floor 4")
  make_move(tab, "Drive E to floor 2")
  tab.click("Undo")
  wait(1s)
  expect car_floors(tab) == [4.0, 4.0, 8.0, 6.0, 0.0, 4.0] and tab.is_visible("Jade's turn")
}

test "a new game cuts off a move, and has its own hotel's cars and bridges" {
  tab = open_tab("/")
  tab.click("Drive B to floor 4")
  start_game(tab, ["The Belvedere"])
  tab.click("Give it up")
  wait(3s)
  expect car_floors(tab) == [4.0, 0.0, 6.0, 6.0, 0.0, 4.0] and tab.is_visible("Your turn")
  expect tab.count(css(".skybridge")) == 5 and tab.count(css(".holder")) == 0
}

test "a setup that's canceled changes nothing, and is forgotten" {
  tab = open_tab("/")
  tab.click("New game")
  tab.click("The Orangery")
  tab.click("Cancel")
  expect tab.texts(css(".hotel-name")) == ["The Meridian"]
  tab.press("n")
  expect tab.is_checked("The Meridian")
}

test "a hint shows the winning move, and doesn't make it" {
  tab = open_saved(neck_and_neck())
  tab.click("Hint")
  expect tab.texts(css(".news p"))
    == ["Hint: B climbs to the roof, and D sinks to floor 4. A Gold guest arrives."]
  expect tab.attribute(css("button.aimed"), "aria-label") == "Drive B to the roof"
  expect car_floors(tab)[1] == 4.0
}

test "a hint is the manager's move, even against the bellhop" {
  moves: List<Move> = [:drive(:rose, 2), :drive(:iris, -2)]
  tab = open_saved(moves, skill: :bellhop)
  positions = [0, 1, 2].map(count => played(moves[..count]))
  advice = Skill.all.map(
    skill => opponent.choose(positions[2], skill, positions, 1) else panic("there's no move")
  )
  expect Set.of(advice).size == 3
  tab.click("Hint")
  expect tab.attribute(css("button.aimed"), "aria-label")
    == words.command(positions[2], advice[Int(Skill.manager)])
}

test "a hint goes once any move is made, and there's none on the page's turn" {
  tab = open_tab("/")
  tab.press("h")
  expect tab.count(css(".phantom")) > 0
  tab.click("Drive C to floor 7")
  tab.press("h")
  expect tab.count(css(".phantom")) == 0 and tab.is_disabled("Hint")
}

test "the rules open and close, and keys don't reach the game behind them" {
  tab = open_tab("/")
  play_and_wait_for_reply(tab, "Drive B to floor 4")
  tab.click("Rules")
  expect tab.is_visible("How to play")
  tab.press("u")
  tab.click("Got it")
  expect not tab.is_visible("How to play") and tab.is_enabled("Undo")
}

test "holding U down takes back one move, and not the whole game" {
  tab = open_saved(neck_and_neck())
  tab.key_down("u")
  for _ in 0..12 { tab.key_repeat("u") }
  tab.key_up("u")
  expect saved_race(tab).moves == neck_and_neck()[..16]
}

test "a hint doesn't let the rival win on their next turn, when another move holds out" {
  moves = moves_of(
    "A5 E4 A7 ER AR E4 B2 EL B4 E4 BR ER B6 E4 BR EL B4 F2 C>B B=C CL F4 A=B D>B D=F E4",
    hotel: :orangery,
  )
  tab = open_saved(moves, skill: :bellhop, seed: 0, hotel: :orangery)
  tab.click("Hint")
  play_and_wait_for_reply(tab, css("button.aimed"))
  expect tab.texts(css(".news strong")) == ["Your turn"]
}
