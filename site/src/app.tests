import test_tabs { css, open_tab, wait }
import ./helpers { moves_of, neck_and_neck }
import ./page_helpers {
  cable_ends, car_floors, guest_places, hanging_length, lit_lamps, make_move, mute, open_on_phone,
  open_saved, open_with_friend, reload_with, start_game,
}
import ./saving { SavedRace }

with test_tabs

test "the hotel is drawn as the game begins" {
  tab = open_tab("/")
  expect car_floors(tab) == [4.0, 0.0, 8.0, 8.0, 0.0, 4.0]
  expect ["pearl", "rose", "iris"].map(cable => cable_ends(tab, cable)) == ["AF", "BD", "CE"]
  expect tab.texts(css(".ratio")) == ["Pearl 1:1", "Rose 2:1", "Iris 1:2"]
  expect guest_places(tab, "gold") == ["A4", "B0", "-0", "-0", "-0"]
  expect guest_places(tab, "jade") == ["F4", "E0", "-0", "-0", "-0"]
  expect tab.count(css(".skybridge")) == 3
  expect tab.texts(css(".cab")) == ["A", "B", "C", "D", "E", "F"]
}

test "a drive moves both cars, and its winch is then held" {
  tab = open_with_friend()
  make_move(tab, "Drive B to floor 4")
  expect car_floors(tab) == [4.0, 4.0, 8.0, 6.0, 0.0, 4.0]
  expect guest_places(tab, "gold")[1] == "B4"
  expect tab.texts(css(".news p")) == ["Gold: B climbs to floor 4, and D sinks to floor 6."]
  expect tab.texts(css(".winch.rose .holder")) == ["Gold holds"]
  expect tab.texts(css(".drives.rose small")) == ["Gold holds this winch"]
}

test "the buttons offer just the floors that each car can reach" {
  tab = open_with_friend()
  expect tab.texts(css(".drives span")) == ["even, with F", "fast, with D", "slow, with E"]
  expect tab.texts(css(".drives.pearl button")) == ["2", "3", "5", "6"]
  expect tab.texts(css(".drives.rose button")) == ["2", "4"]
  expect tab.texts(css(".drives.iris button")) == ["6", "7"]
  expect tab.texts(css(".choices button")) == ["A F"]
}

test "a row of moves says what it needs just when it has no buttons" {
  transfer = "Needs a guest, and a car with room at the same bridge."
  reconnect = "Needs two level cars in one wing."
  tab = open_with_friend()
  expect tab.texts(css(".choices small")) == [reconnect]
  expect tab.texts(css(".choices:last-child")) == [reconnect]
  make_move(tab, "Drive A to floor 5")
  expect tab.texts(css(".choices small")) == [transfer, reconnect]
  tab.click("Undo")
  wait(1s)
  make_move(tab, "Drive B to floor 4")
  expect tab.count(css(".choices small")) == 0 and tab.count(css(".choices button")) == 3
  for button in ["Transfer from F to A", "Transfer from F to B", "Reconnect A and B"] {
    expect tab.count(css(".choices button[aria-label='{button}']")) == 1
  }
}

test "a transfer moves a guest, and a reconnection moves two cables" {
  tab = open_with_friend()
  make_move(tab, "Drive B to floor 4")
  make_move(tab, "Transfer from F to B")
  expect guest_places(tab, "jade")[0] == "B4"
  expect tab.texts(css(".news p")) == ["Jade: A Jade guest crosses from F to B on floor 4."]
  make_move(tab, "Reconnect A and B")
  expect ["pearl", "rose", "iris"].map(cable => cable_ends(tab, cable)) == ["BF", "AD", "CE"]
  expect tab.texts(css(".news p")) == ["Gold: A takes the Rose cable, and B takes the Pearl cable."]
}

test "guests who reach the roof are counted for their own crews" {
  set_time_limit(120s)
  tab = open_with_friend()
  for move in ["Drive B to floor 4", "Transfer from F to B", "Drive B to the roof"] {
    make_move(tab, move)
  }

  expect guest_places(tab, "gold")[1] == "-8" and guest_places(tab, "jade")[0] == "-8"
  expect lit_lamps(tab) == (1, 1)
  expect tab.texts(css(".news p")) == [
    "Gold: B climbs to the roof, and D sinks to floor 4. A Gold guest arrives. A Jade guest arrives.",
  ]
}

test "the first game in README.md goes as it says" {
  tab = open_tab("/")
  mute(tab)
  for button in ["New game", "A friend", "Start"] { tab.click(button) }
  for (row, label, news) in [
    (".drives.rose", "4", "Gold: B climbs to floor 4, and D sinks to floor 6."),
    (".choices", "F B", "Jade: A Jade guest crosses from F to B on floor 4."),
    (
      ".drives.rose",
      "R",
      "Gold: B climbs to the roof, and D sinks to floor 4. A Gold guest arrives. A Jade guest arrives.",
    ),
  ] {
    make_move(tab, css("{row} button", text: label))
    expect tab.texts(css(".news p")) == [news]
  }

  expect lit_lamps(tab) == (1, 1)
}

test "a cable is drawn at one length all through a drive" {
  tab = open_with_friend()
  tab.click("Drive B to floor 4")
  length = hanging_length(tab, "rose")
  wait(400ms)
  expect 0.5 < car_floors(tab)[1] < 3.5
  for _ in 0..10 {
    expect (hanging_length(tab, "rose") - length).abs() < 0.01
    wait(70ms)
  }
}

test "no move is offered while the cars are moving" {
  tab = open_with_friend()
  tab.click("Drive A to floor 6")
  expect tab.count(css(".controls button")) == 0
  wait(1s)
  expect tab.is_visible("Drive E to floor 4")
}

test "the log has each move, with the latest first" {
  tab = open_saved(moves_of("B4 E2 BR F>D B4 EL BL"), skill: none)
  tab.click("Moves so far (7)")
  expect tab.texts(css(".logbook li"))[..3] == [
    "Gold: B sinks to the lobby, and D climbs to the roof. A Gold guest boards. A Jade guest arrives.",
    "Jade: E sinks to the lobby, and C climbs to the roof.",
    "Gold: B sinks to floor 4, and D climbs to floor 6.",
  ]
}

test "the picture is described for someone who can't see it" {
  tab = open_saved([:drive(:rose, 2), :transfer(5, 1)])
  expect tab.attribute(css(".board"), "aria-label")
    == "A is at floor 4, with a Gold guest. B is at floor 4, with a Gold guest and a Jade guest. "
      + "C is at the roof, empty. D is at floor 6, empty. E is at the lobby, with a Jade guest. "
      + "F is at floor 4, empty. "
      + "Bridges join A to F on floor 2, A to F on floor 4, A to F on floor 6."
}

test "the keyboard keeps its place among the moves" {
  tab = open_tab("/")
  tab.press_in("Drive B to floor 4", "enter")
  wait(4s)
  expect tab.is_focused(css(".controls"))
}

test "the bridges are drawn on their own floors, across the shafts that they serve" {
  tab = open_tab("/")
  start_game(tab, ["The Orangery"])
  decks =
    [1, 2, 3, 4].map(n => tab.attribute(css(":nth-child({n} of .skybridge) .deck"), "d") else "")
  expect decks == ["M 40 593 h 700", "M 128 473 h 524", "M 40 353 h 244", "M 496 353 h 244"]
}

test "the Belvedere's bridges are where a saved game expects them" {
  tab = open_tab("/")
  start_game(tab, ["The Belvedere"])
  expect (tab.attribute(css(".board"), "aria-label") else "").ends_with(
    "Bridges join B to E on floor 2, A to C on floor 4, D to F on floor 4, C to D on floor 5, A to F on floor 6."
  )
}

test "the page fits a small phone" {
  tab = open_saved([:drive(:rose, 2), :transfer(5, 1)])
  tab.resize(360, 700)
  expect not tab.overflows_horizontally(css("html"))
    and not tab.overflows_horizontally(css(".panel"))
}

test "with reduced motion, a move is shown at once" {
  tab = open_with_friend()
  tab.set_reduced_motion(true)
  tab.click("Drive B to floor 4")
  expect car_floors(tab) == [4.0, 4.0, 8.0, 6.0, 0.0, 4.0]
}

test "random use never breaks the page" {
  set_time_limit(240s)
  tab = open_tab("/")
  tab.set_frame_rate(10)
  tab.run_random_steps(150)
}

test "two guests in one car both count" {
  tab = open_saved(moves_of("B4 E2 A>B EL BR"), skill: none)
  expect lit_lamps(tab) == (2, 0)
  expect tab.texts(css(".news p"))
    == ["Gold: B climbs to the roof, and D sinks to floor 4. Two Gold guests arrive."]
}

test "holding any shortcut's key does just what one press of it does" {
  set_time_limit(120s)
  for command in commands() {
    screens = [0, 12].map(repeats => {
      tab = open_saved(neck_and_neck())
      tab.key_down(command.keys)
      for _ in 0..repeats { tab.key_repeat(command.keys) }
      tab.key_up(command.keys)
      wait(1s)
      screen = tab.screen()
      tab.close()
      screen
    })

    expect screens[1] == screens[0]
  }
}

test "a phone that's held sideways has the panel beside the hotel, with buttons in sight" {
  tab = open_tab("/")
  for (width, height) in [(568, 320), (640, 360), (667, 375), (844, 390)] {
    tab.resize(width, height)
    (board, panel) = (tab.bounding_box(css(".board")), tab.bounding_box(css(".panel")))
    expect board.x + board.width <= panel.x and panel.x + panel.width <= F64(width)
    expect board.width > 0.8 * F64(height)  // With the panel under it, that would be 0.77.
    expect not tab.overflows_horizontally(css(".panel"))

    drives = tab.bounding_boxes(css(".drives button"))
    in_sight = drives.count(button => button.y + button.height <= F64(height))
    expect in_sight >= if height < 375 { 4 } else { drives.size }
  }
}

test "a sideways window that's too narrow for that can be scrolled down to the buttons" {
  tab = open_tab("/")
  tab.resize(559, 375)
  tab.finger_down(css("main"), 100.0, 350.0)
  tab.finger_move(css("main"), 100.0, 100.0)
  tab.finger_up()
  expect tab.bounding_box(css("h1")).y < -100.0
}

// A swipe on the hotel is kept for dragging cars, so the page is scrolled by what's around it.
test "at any size of window, the whole hotel shows and leaves room to scroll by" {
  tab = open_tab("/")
  for width in [320, 390, 559, 560, 568, 667, 700, 701, 844, 1024, 1600] {
    for height in [320, 375, 500, 501, 568, 700, 844, 1024] {
      tab.resize(width, height)
      board = tab.bounding_box(css(".board"))
      expect board.y >= 0.0 and board.y + board.height <= F64(height) + 0.5
      expect board.width * board.height <= 0.75 * F64(width * height)
    }
  }
}

test "a row of four drive buttons is inside the panel on any upright phone" {
  set_time_limit(120s)
  tab = if each(false, true) { open_on_phone() } else { open_tab("/") }
  if each(false, true) {
    reload_with(tab, SavedRace {
      setup: race.Setup { skill: none },
      seed: 1,
      moves: [:transfer(0, 5)],
    })
  }

  for width in [320, 330, 344, 360, 367, 368, 375, 390] {
    tab.resize(width, 568)
    (panel, frame) = (tab.bounding_box(css(".panel")), tab.bounding_box(css(".controls")))
    expect frame.x + frame.width <= panel.x + panel.width
    expect tab.count(css(".drives.pearl button")) == 4
    for button in tab.bounding_boxes(css(".drives button")) {
      expect button.width >= 36.0 and button.x + button.width <= frame.x + frame.width
    }

    expect not tab.overflows_horizontally(css("html, .panel"))
  }
}
