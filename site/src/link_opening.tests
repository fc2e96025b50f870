import json
import test_tabs { BrowserTab, css, open_tab, wait }
import ./helpers { forged, long_walk, moves_of, neck_and_neck, raced, trading_cars, won_by_gold }
import ./page_helpers {
  cable_ends, car_floors, card, copy_from, is_asking, link_to, lit_lamps, make_move, notices,
  open_lesson, open_saved, open_with_friend, saved_race, start_game,
}
import ./saving { pack }

with test_tabs

const refusal: List<Text> = ["That link couldn't be opened."]

fn play_in_the_orangery() -> BrowserTab {
  tab = open_tab("/")
  start_game(tab, ["The Orangery", "A friend", "Jade first"])
  for move in ["Drive E to floor 2", "Drive B to floor 4", "Reconnect A and B"] {
    make_move(tab, move)
  }

  tab
}

test "a fresh browser picks the game up where it stood, and can undo to its opening" {
  tab = open_tab(copy_from(play_in_the_orangery()), browser: "fresh")
  expect tab.texts(css(".hotel-name")) == ["The Orangery"] and notices(tab) == []
  expect tab.is_visible("Gold's turn") and tab.is_visible("Moves so far (3)")
  expect car_floors(tab)[0] == 4.0 and cable_ends(tab, "rose") == "AD"
  expect tab.texts(css(".winch.rose .holder")) == ["Gold holds"]
  expect tab.texts(css(".winch.iris .holder")) == ["Jade holds"]
  expect tab.is_visible("Reconnect D and E") and not tab.is_visible("Reconnect A and B")
  for _ in 0..3 { tab.click("Undo") }
  wait(1s)
  expect car_floors(tab) == [4.0, 0.0, 4.0, 4.0, 0.0, 4.0]
  expect tab.is_visible("Jade's turn") and tab.is_disabled("Undo")
}

test "a link leaves the address bar, and its game is then that browser's own" {
  sender = play_in_the_orangery()
  tab = open_tab(copy_from(sender), browser: "fresh")
  expect tab.address() == "/"
  make_move(tab, "Drive A to the roof")
  tab.reload()
  expect tab.is_visible("Moves so far (4)") and tab.count(css("dialog")) == 0
  expect lit_lamps(tab) == (1, 0)
  sender.reload()
  expect sender.is_visible("Moves so far (3)")
}

test "the reply that's due is the one that the sender gets" {
  set_time_limit(120s)
  var replies = Set<Text>()
  for seed in 0..6 {
    sender = open_saved([], skill: :bellhop, seed: seed)
    sender.click("Drive A to floor 5")
    address = copy_from(sender)
    expect saved_race(sender).moves.size == 1
    tab = open_tab(address, browser: "fresh {seed}")
    wait(3s)
    expect saved_race(tab).moves.size == 2 and saved_race(tab) == saved_race(sender)
    replies.add(tab.texts(css(".news p"))[0])
    for each_tab in [sender, tab] { each_tab.close() }
  }

  expect replies.size > 1
}

test "a link keeps the count toward a draw, and one that's pasted shows its finished game" {
  set_time_limit(120s)
  tab = open_tab(copy_from(open_saved(trading_cars(7), skill: none)), browser: "fresh")
  expect tab.is_visible("Jade's turn")
  tab.hover("Transfer from A to F")
  expect tab.texts(css(".news p"))[0].ends_with("This draws the game.")
  make_move(tab, "Transfer from A to F")
  expect card(tab)[..2] == ["Drawn game", "0 to 0, after 8 moves"]

  tab.visit(copy_from(open_saved(pack(won_by_gold()).moves, skill: none)))
  expect card(tab)[..2] == ["Gold wins", "3 guests to 1, in 6 turns"] and tab.address() == "/"
  tab.click("Undo")
  expect card(tab) == [] and tab.is_visible("Moves so far (10)")
}

test "a link that has lost its end, or can't be read, gives the usual opening and says so" {
  set_time_limit(120s)
  whole = link_to(won_by_gold())
  var addresses: List<Text> = ["/#hello", "/#%", "/#%E0%A4", "/##", "/#panel"]
  for size in 3..whole.size { addresses.push(whole[..size]) }
  for address in addresses + ["/#"] {
    tab = open_tab(address, browser: "fresh")
    expect notices(tab) == if address == "/#" { [] } else { refusal }
    expect car_floors(tab) == [4.0, 0.0, 8.0, 8.0, 0.0, 4.0] and tab.is_visible("Your turn")
    expect tab.stored(:local, "race") is none and (address == "/#" or tab.address() == "/")
    tab.close()
  }
}

test "a bad link leaves the game or the lesson alone, and its notice waits for a person's move" {
  (tab, other) = (open_saved([]), open_tab("/"))
  tab.click("Drive A to floor 5")
  if each(false, true) {
    open_lesson(tab, 3)
    tab.click("Drive C to floor 4")
  }

  tab.visit("/#hello")
  wait(7s)
  expect notices(tab) == refusal and notices(other) == [] and tab.address() == "/"
  expect tab.is_visible("Moves so far (2)") and saved_race(tab).moves[0] == :drive(:pearl, 1)
  tab.click("Undo")
  expect notices(tab) == []
  tab.visit("/#hello")
  expect notices(tab) == refusal
  tab.visit(link_to(won_by_gold()))
  expect notices(tab) == []
}

test "what's said of links stays until a person changes the game, and Undo doesn't bring it back" {
  tab = open_with_friend()
  for move in ["Drive A to floor 5", "Drive E to floor 2"] { make_move(tab, move) }
  tab.click("Copy link")
  tab.visit("/#hello")
  expect tab.is_visible("Link copied.") and notices(tab) == refusal
  for button in ["Hint", "New game", "Start", "Keep playing"] {
    tab.click(button)
    expect tab.is_visible("Link copied.") and notices(tab) == refusal
  }

  for button in ["Drive A to floor 4", "Undo"] {
    tab.click(button)
    wait(2s)
    expect not tab.is_visible("Link copied.") and notices(tab) == []
  }
}

// How the link comes to the browser's game. A tab that's asleep hasn't heard of that game.
type Way = opened | pasted | pasted_asleep | pasted_in_lesson | pasted_over_question

test "a link replaces an unfinished game only once it's been given up" {
  set_time_limit(120s)
  (way, answer) = (Way.all[each(0..Way.all.size)], each("Keep playing", "escape", "Give it up"))
  (own, linked) = (raced(neck_and_neck()[..5]), raced(moves_of("A5 E2"), seed: 7))
  first = open_saved([], skill: none)
  first.store(:local, "race", json.encode(pack(own)), is_heard: way != :pasted_asleep)
  if way == :pasted_in_lesson { open_lesson(first, 1) }
  if way == :pasted_over_question { start_game(first, []) }
  tab = if way == :opened { open_tab(link_to(linked)) } else { first }
  if way != :opened { tab.visit(link_to(linked)) }
  expect is_asking(tab) and tab.is_visible("Moves so far (5)") and saved_race(tab) == pack(own)
  expect tab.address() == link_to(linked)

  if answer == "escape" { tab.press(answer) } else { tab.click(answer) }
  kept = if answer == "Give it up" { linked } else { own }
  expect saved_race(tab) == pack(kept) and tab.address() == "/"
  expect tab.count(css("dialog, .brief")) == 0 and notices(tab) == []
  for each_tab in [first, tab] {
    expect each_tab.is_visible("Moves so far ({kept.history.moves.size})")
  }
}

test "a link's question gives way to a second link or to Back, and is asked again after a reload" {
  tab = open_saved(neck_and_neck(), skill: none)
  tab.visit(link_to(raced([])))
  tab.back()
  expect not is_asking(tab) and tab.is_visible("Moves so far (18)")
  tab.visit(link_to(raced([])))
  tab.reload()
  expect is_asking(tab)
  tab.visit(link_to(won_by_gold()))
  tab.click("Give it up")
  expect saved_race(tab) == pack(won_by_gold()) and not is_asking(tab)
}

test "a link to the game that's already there asks nothing" {
  tab = open_saved(neck_and_neck(), skill: none)
  other = open_tab(copy_from(tab))
  expect not is_asking(other) and other.is_visible("Moves so far (18)") and other.address() == "/"
}

test "a link cuts off a move, a lesson or a dialog, and clears the notice about a save" {
  tab = open_saved([:transfer(2, 3)])
  expect notices(tab).size == 1
  match each("lesson", "n", "l", "?") {
    "lesson" => {
      open_lesson(tab, 3)
      tab.click("Drive C to floor 4")
    }
    key => tab.press(key)
  }

  tab.visit(link_to(raced([:drive(:rose, 2)])))
  wait(4s)
  expect car_floors(tab) == [4.0, 4.0, 8.0, 6.0, 0.0, 4.0] and tab.is_visible("Jade's turn")
  expect tab.count(css("dialog, .brief")) == 0 and notices(tab) == []
}

test "a link carries no awards, leaves those that are there, and keeps the address's query" {
  sender = open_tab("/")
  open_lesson(sender, 1)
  make_move(sender, "Drive B to the lobby")
  sender.click("Back to my game")
  awards = sender.stored(:local, "lessons")
  tab = open_tab(copy_from(sender).replace("#", "?from=mail#"), browser: "fresh")
  expect tab.stored(:local, "lessons") is none and tab.address() == "/?from=mail"
  sender.visit(link_to(won_by_gold()))
  expect awards is not none and sender.stored(:local, "lessons") == awards
}

test "a link of over 2,000 moves is refused like a damaged one" {
  set_time_limit(240s)
  tab = open_saved([:drive(:pearl, 1), :drive(:iris, -1)], skill: none)
  tab.visit("/#" + forged(long_walk(each(2001, 100_000))))
  expect notices(tab) == refusal and not is_asking(tab) and tab.address() == "/"
  expect tab.is_visible("Moves so far (2)")
  tab.reload()
  expect tab.is_visible("Moves so far (2)") and notices(tab) == []
}
