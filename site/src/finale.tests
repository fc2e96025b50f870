import test_tabs { css, open_tab, wait }
import ./helpers { neck_and_neck }
import ./page_helpers { car_floors, guest_places, make_move, open_saved, saved_race }

with test_tabs

test "the third guest wins, once they've stepped out on the roof" {
  tab = open_saved(neck_and_neck())
  tab.click("Drive B to the roof")
  expect tab.count(css(".result")) == 0
  wait(2s)
  expect tab.texts(css(".result > :is(h2, p)")) == ["You win", "3 guests to 2, in 10 turns"]
  expect guest_places(tab, "gold").count(place => place == "-8") == 3
  expect tab.count(css(".mark")) == 0 and tab.count(css(".burst.gold")) > 0

  tab.click("Play again")
  expect car_floors(tab) == [4.0, 0.0, 8.0, 8.0, 0.0, 4.0] and tab.count(css(".result")) == 0
}

test "the page takes a win that you leave it, and Undo reopens the game" {
  tab = open_saved(neck_and_neck())
  make_move(tab, "Drive A to floor 5")
  wait(2s)
  expect tab.texts(css(".result > :is(h2, p)"))
    == ["The concierge wins", "3 guests to 2, in 10 turns"]
  tab.click("Undo")
  wait(1s)
  expect tab.is_visible("Your turn") and tab.count(css(".result")) == 0
}

test "Play again keeps the rival that was chosen" {
  tab = open_saved(neck_and_neck() + [:drive(:rose, 2)], skill: :manager)
  tab.click("Play again")
  expect saved_race(tab).moves.is_empty() and saved_race(tab).setup.skill == :manager
}

test "a dead heat is explained" {
  tab = open_saved(neck_and_neck() + [:transfer(1, 4), :drive(:iris, -2)], skill: none)
  expect tab.texts(css(".result > :is(h2, p)")) == [
    "Jade wins",
    "3 guests to 3, in 10 turns",
    "Both crews' guests arrived together, so the driver wins.",
  ]
}

test "a whole game can be played by following the hints" {
  set_time_limit(120s)
  tab = open_tab("/")
  tab.set_frame_rate(4)
  for _ in 0..60 {
    if tab.count(css(".result")) > 0 { break }
    tab.click("Hint")
    tab.click(css("button.aimed"))
    wait(7s)
  }

  expect tab.texts(css(".result h2")) == ["You win"]
}
