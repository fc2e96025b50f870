import test_tabs { BrowserTab, css, open_tab, wait }
import ./helpers { draw_or_lose, moves_of, neck_and_neck, trading_cars, won_by_gold }
import ./page_helpers {
  car_floors, card, guest_places, make_move, mute, open_lesson, open_saved, open_with_friend,
  saved_race,
}

with test_tabs

test "the third guest wins, once they've stepped out on the roof" {
  tab = open_saved(neck_and_neck())
  tab.click("Drive B to the roof")
  expect tab.count(css(".result")) == 0
  wait(2s)
  expect tab.texts(css(".result > :is(h2, p)")) == ["You win", "3 guests to 2, in 10 turns"]
  expect guest_places(tab, "gold").count(place => place == "-8") == 3
  expect tab.count(css(".mark")) == 0 and tab.count(css(".burst.gold")) > 0

  tab.click("Play again")
  expect car_floors(tab) == [4.0, 0.0, 8.0, 8.0, 0.0, 4.0] and tab.count(css(".result")) == 0
}

test "the page takes a win that you leave it, and Undo reopens the game" {
  tab = open_saved(neck_and_neck())
  make_move(tab, "Drive A to floor 5")
  wait(2s)
  expect tab.texts(css(".result > :is(h2, p)"))
    == ["The concierge wins", "3 guests to 2, in 10 turns"]
  tab.click("Undo")
  wait(1s)
  expect tab.is_visible("Your turn") and tab.count(css(".result")) == 0
}

test "Play again keeps the rival that was chosen" {
  tab = open_saved(neck_and_neck() + [:drive(:rose, 2)], skill: :manager)
  tab.click("Play again")
  expect saved_race(tab).moves.is_empty() and saved_race(tab).setup.skill == :manager
}

test "Try another game starts from the finished game's setup, and replaces it without asking" {
  tab = open_with_friend()
  mute(tab)
  won = won_by_gold().history
  for index, move in won.moves { make_move(tab, words.command(won.positions[index], move)) }
  tab.click("Try another game")
  for choice in ["The Meridian", "A friend", "Gold first"] { expect tab.is_checked(choice) }
  tab.click("Cancel")
  expect card(tab)[0] == "Gold wins" and tab.is_visible("Moves so far (11)")

  for button in ["Try another game", "The Belvedere", "Start"] { tab.click(button) }
  expect tab.texts(css(".hotel-name")) == ["The Belvedere"]
  expect car_floors(tab) == [4.0, 0.0, 6.0, 6.0, 0.0, 4.0] and tab.is_visible("Gold's turn")
  expect tab.count(css("dialog, .result, .logbook")) == 0
}

test "a dead heat is explained" {
  tab = open_saved(neck_and_neck() + [:transfer(1, 4), :drive(:iris, -2)], skill: none)
  expect tab.texts(css(".result > :is(h2, p)")) == [
    "Jade wins",
    "3 guests to 3, in 10 turns",
    "Both crews' guests arrived together, so the driver wins.",
  ]
}

test "a whole game can be played by following the hints" {
  set_time_limit(120s)
  tab = open_tab("/")
  tab.set_frame_rate(4)
  for _ in 0..60 {
    if tab.count(css(".result")) > 0 { break }
    tab.click("Hint")
    tab.click(css("button.aimed"))
    wait(7s)
  }

  expect tab.texts(css(".result h2")) == ["You win"]
}

fn expect_draw(tab: BrowserTab, score: Str) {
  expect tab.texts(css(".news strong")) == ["Drawn game"]
  expect tab.texts(css(".result > :is(h2, p)"))
    == ["Drawn game", score, "The same position came up three times."]
  expect tab.count(css(".burst, .mark, .controls, .draggable, .notebook, .route, .active")) == 0
  expect tab.is_disabled("Hint")
}

test "a draw is previewed, shown in every tab and after a reload, and reopened by Undo" {
  (tab, other) = (open_saved(trading_cars(7), skill: none), open_tab("/"))
  for _ in 0..2 {
    expect tab.is_visible("Jade's turn") and tab.count(css(".result")) == 0
    tab.hover("Drive E to floor 2")
    expect tab.texts(css(".news p")) == ["If you do: E climbs to floor 2, and C sinks to floor 7."]
    tab.hover("Transfer from A to F")
    expect tab.texts(css(".news p"))
      == ["If you do: A Jade guest crosses from A to F on floor 4. This draws the game."]

    make_move(tab, "Transfer from A to F")
    expect_draw(tab, "0 to 0, after 8 moves")
    expect_draw(other, "0 to 0, after 8 moves")
    tab.reload()
    expect_draw(tab, "0 to 0, after 8 moves")
    tab.click("Undo")
    wait(1s)
  }
}

test "a hint says that it draws the game" {
  tab = open_saved(draw_or_lose(), skill: none)
  tab.click("Hint")
  expect tab.texts(css(".news p"))
    == ["Hint: E climbs to floor 4, and C sinks to floor 6. This draws the game."]
}

test "the page draws a game that it would lose" {
  tab = open_saved(draw_or_lose())
  wait(5s)
  expect_draw(tab, "2 to 1, after 18 moves")
}

test "the page doesn't reply to a move that draws" {
  tab = open_saved(moves_of("B2 F>A A>F A>F F>A F>A A>F A>F"))
  tab.click("Transfer from F to A")
  wait(7s)
  expect_draw(tab, "0 to 0, after 9 moves")
}

test "the rules say when a game is drawn" {
  tab = open_tab("/")
  tab.click("Rules")
  expect tab.has_text(css("dialog"), "drawn when a position comes up for the third time")
}

fn expect_result_in_view(tab: BrowserTab, width: Int, height: Int) {
  box = tab.bounding_box(css(".result"))
  expect not box.overlaps(tab.bounding_box(css(".board")))
  expect box.x >= 0.0 and box.x + box.width <= F64(width)
  expect box.y >= max(tab.bounding_box(css(".panel")).y, 0.0)
  expect box.y + box.height <= F64(height)
}

test "the tallest result is clear of the hotel and in view, on any desktop or upright phone" {
  set_time_limit(120s)
  tab = open_saved(neck_and_neck() + [:transfer(1, 4), :drive(:iris, -2)])
  if each(false, true) {
    tab.visit("/#hello")
    expect tab.is_visible("That link couldn't be opened.")
  }

  for (width, height) in [
    (320, 480), (320, 568), (360, 640), (375, 553), (390, 844), (768, 1024), (800, 800), (801, 800),
    (1024, 600), (1280, 800), (1920, 1080),
  ] {
    tab.resize(width, height)
    expect tab.bounding_box(css("h1")).y >= 0.0
    expect_result_in_view(tab, width, height)
  }
}

test "the result comes into view for someone who had scrolled down the log" {
  set_time_limit(120s)
  (width, height) = each((375, 667), (1024, 600))
  tab = open_saved(neck_and_neck(), skill: none)
  tab.resize(width, height)
  tab.set_frame_rate(4)
  tab.click("Moves so far (18)")
  tab.click("Drive B to the roof")
  tab.scroll_by(css(".news"), 0.0, each(60.0, 450.0))
  wait(3s)
  expect_result_in_view(tab, width, height)
}

test "a solved lesson's card is clear of the hotel and in view too" {
  set_time_limit(120s)
  tab = open_tab("/")
  tab.set_reduced_motion(true)
  open_lesson(tab, 2)
  tab.click("Drive B to floor 4")
  wait(1s)
  for (width, height) in [(320, 480), (360, 640), (390, 844), (667, 375), (1024, 600)] {
    tab.resize(width, height)
    expect_result_in_view(tab, width, height)
  }
}
