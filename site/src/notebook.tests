import test_tabs { BrowserTab, css, open_tab, wait }
import ./cabin { Guest }
import ./game { Game }
import ./helpers { moves_of }
import ./page_helpers {
  car_floors, mute, open_lesson, open_saved, open_with_friend, play_and_wait_for_reply, saved_race,
}

with test_tabs

test "the stop that the page says it checked is where your car now stands" {
  tab = open_tab("/")
  play_and_wait_for_reply(tab, "Drive B to floor 4")
  expect car_floors(tab)[0] == 2.0
  expect tab.texts(css(".check")) == ["It checked that your car A would stop at floor 2."]
}

test "the plan is listed and drawn, until it's switched off" {
  tab = open_tab("/")
  play_and_wait_for_reply(tab, "Drive B to floor 4")
  expect tab.texts(css(".notebook li")) == ["Ride F up to the roof"]
  expect tab.texts(css(".traveler")) == ["It plans for its guest in F to:"]
  expect tab.attribute(css(".route path"), "d") == "M 706 328 L 706 208"
  tab.click("Show the page's plan")
  expect tab.count(css(".notebook li")) == 0 and tab.count(css(".route")) == 0
}

test "the plan and its switch outlast a lesson, and a reload switches it on again" {
  legs: List<Text> = ["Ride B up to the roof, borrowing your move"]
  tab = open_tab("/")
  expect tab.texts(css(".notebook p"))
    == ["Its guests' routes will show here, with any of your moves that they borrow."]
  tab.visit("/#aaceS-1_be618440")
  wait(1s)
  expect saved_race(tab).moves == moves_of("B4 F>B") and tab.texts(css(".notebook li")) == legs
  visit_a_lesson(tab)
  expect tab.texts(css(".notebook li")) == legs and tab.count(css(".route")) == 1

  tab.click("Show the page's plan")
  visit_a_lesson(tab)
  expect tab.count(css(".notebook li, .route")) == 0
  tab.reload()
  wait(1s)
  expect tab.texts(css(".notebook li")) == legs and tab.count(css(".route")) == 1
}

fn visit_a_lesson(tab: BrowserTab) {
  open_lesson(tab, 1)
  tab.click("Back to my game")
  wait(1s)
}

test "a plan goes as soon as it's out of date" {
  tab = open_tab("/")
  play_and_wait_for_reply(tab, "Drive B to floor 4")
  tab.click("Drive B to the roof")
  wait(100ms)
  expect tab.count(css(".route")) == 0 and tab.count(css(".check")) == 0
}

test "a friend has no plan to show" { expect open_with_friend().count(css(".notebook")) == 0 }

test "a guest who has stowed away in your car is planned to ride on your move" {
  tab = open_saved([:drive(:rose, 2), :transfer(5, 1)])
  wait(100ms)
  expect tab.texts(css(".notebook p")) == ["It plans for its guest in B to:"]
  expect tab.texts(css(".notebook .borrowed")) == ["Ride B up to the roof, borrowing your move"]
  expect tab.attribute(css(".route .gold"), "d") == "M 162 448 L 162 208"
}

test "a journey of several legs is drawn leg by leg, with just the borrowed one in gold" {
  tab = open_saved([:drive(:pearl, -1), :drive(:iris, -2)])
  wait(100ms)
  expect tab.texts(css(".traveler")) == ["It plans for a guest from the lobby to:"]
  expect tab.count(css(".notebook li")) == 5
  expect tab.texts(css(".notebook .borrowed")) == ["Ride E up to floor 6, borrowing your move"]
  drawn = [1, 2, 3, 4].map(n => {
    path = css(".route path:nth-of-type({n})")
    "{tab.attribute(path, "class") else ""} {tab.attribute(path, "d") else ""}"
  })

  expect drawn == [
    "jade M 618 688 L 618 448",
    "gold M 618 448 L 618 328",
    "jade M 618 328 L 250 328",
    "jade M 250 328 L 250 208",
  ]
}

test "each kind of leg is put in words" {
  trip = Journey {
    guest: Guest { crew: :jade, number: 0 },
    legs: [:ride(5, 4, 2, :gold), :cross(5, 3, 2), :rehang(3, :iris), :ride(3, 2, 8, :jade)],
  }

  expect trip.legs.map(leg => describe(trip, leg)) == [
    "Ride F down to floor 2",
    "Cross to D on floor 2",
    "Wait while D takes the Iris cable",
    "Ride D up to the roof",
  ]
}

test "through a whole game, the chosen strength makes each reply and each plan" {
  set_time_limit(120s)
  for skill in Skill.all {
    tab = open_saved([], skill: skill, seed: 7)
    tab.set_frame_rate(2)
    mute(tab)
    expect tab.texts(css(".notebook h2")) == ["The {skill.name}'s plan"]

    var game = Game(:meridian, :gold), plans_shown = 0
    var positions: List<Game> = [game]
    while opponent.choose(game, if game.turn == :gold { :concierge } else { skill }, positions, 7)
        is some(move) {
      before = copy game
      game = game.after(move)
      positions.push(game)
      if before.turn == :gold {
        tab.click(words.command(before, move))
        wait(10s)
      }

      expect saved_race(tab).moves[positions.size - 2] == move
      if before.turn == :gold or game.winner() is not none { continue }
      expect_checked_stop(tab, before, game)
      trip = journey.plan(positions, :jade, skill, 7)
      expect tab.texts(css(".notebook li"))
        == (trip.map(found => found.legs.map(leg => describe(found, leg))) else [])
      expect tab.is_visible("It sees no quick way to the roof just now.") == (trip is none)
      if trip is not none { plans_shown += 1 }
    }

    expect game.winner() is not none and plans_shown >= 5
    tab.close()
  }
}

// The page names whichever of Gold's cars its last move has shifted, and no other.
fn expect_checked_stop(tab: BrowserTab, before: Game, after: Game) {
  moved = [0, 1, 2].filter(car => after.floor(car) != before.floor(car))
  expect tab.texts(css(".check")) == moved.map(car => {
    "It checked that your car {words.letter(car)} would stop at {words.place(after.floor(car))}."
  })
}
