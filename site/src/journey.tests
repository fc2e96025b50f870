import random
import ./game { Move }
import ./helpers { draw_or_lose, moves_of, played, raced, trading_cars, wandered }

fn line_of(moves: [Move]) -> List<Game> {
  List.filled_by(moves.size + 1, turn => played(moves[..turn]))
}

test "a stowaway's journey borrows the rival's climb" {
  line = line_of(moves_of("B4 E4 A5 E>B B6 E2 BR"))
  [journey] = completed_journeys(line, :jade) else panic("one of Jade's guests should arrive")
  expect journey.guest == Guest { crew: :jade, number: 1 }
  expect journey.legs == [:ride(4, 0, 4, :jade), :cross(4, 1, 4), :ride(1, 4, 8, :gold)]
  expect journey.legs.map(leg => journey.borrows(leg)) == [false, false, true]
}

test "a journey shows a change of cable, and being sent down isn't borrowing" {
  line = line_of(moves_of("B2 F6 A=B E2 A6 EL AR"))
  [journey] = completed_journeys(line, :gold) else panic("one of Gold's guests should arrive")
  expect journey.legs == [:ride(0, 4, 2, :jade), :rehang(0, :rose), :ride(0, 2, 8, :gold)]
  expect not journey.legs.any(leg => journey.borrows(leg))
}

test "a climb is split into legs where its driver changes" {
  line = line_of(moves_of("A5 E2 B2 F2 B4 FL"))
  [journey] = completed_journeys(line, :gold) else panic("one of Gold's guests should arrive")
  expect journey.legs == [:ride(0, 4, 5, :gold), :ride(0, 5, 8, :jade)]
}

test "a plan runs without a gap from where its guest is to the roof" (hotel: Hotel, picks: [u8]) {
  game = wandered(hotel, picks)
  journey = plan([game], :jade, :concierge, 1) else return
  var car = game.car_with(journey.guest)
  var floor = if car is some(first) { game.floor(first) } else { lobby }
  for leg in journey.legs {
    (from, to) = match leg {
      :ride(ridden, start, end, _) => ((ridden, start), (ridden, end))
      :cross(left, entered, level) => ((left, level), (entered, level))
      :rehang(hung, _) => ((hung, floor), (hung, floor))
    }

    expect from == (car else from.0, floor)
    if from.0 != to.0 { expect hotel.has_bridge(floor, from.0, to.0) }
    (car, floor) = (to.0, to.1)
  }

  expect floor == roof and journey.guest.crew == :jade
}

test "a later journey that borrows a move is preferred to an earlier one that doesn't" {
  line = line_of([:drive(:pearl, -1), :drive(:iris, -2)])
  seen = Manner.all.map(manner => {
    completed_journeys(forecast(line, :jade, :concierge, manner, 1), :jade)
      .map(journey => journey.floors_borrowed())
  })

  expect seen == [[0], [0, 2]]
  expect plan(line, :jade, :concierge, 1)?.legs == [
    :ride(4, 0, 4, :jade), :rehang(4, :rose), :ride(4, 4, 6, :gold), :cross(4, 2, 6),
    :ride(2, 6, 8, :jade),
  ]
}

test "the floors that the rival lowers a guest count against those that it lifts them" {
  legs: List<Leg> = [
    :ride(4, 0, 4, :jade), :ride(4, 4, 0, :gold), :ride(4, 0, 6, :gold), :ride(4, 6, 8, :jade),
  ]
  expect Journey { guest: Guest { crew: :jade, number: 1 }, legs }.floors_borrowed() == 2
}

test "the first reply in a forecast is the one that the page would make" {
  // The three strengths all differ here.
  past = line_of([:drive(:pearl, 1), :drive(:rose, 2)])
  for manner in Manner.all {
    replies = Skill.all.map(skill => {
      line = forecast(past, :jade, skill, manner, 7)
      expect line[2].last_move == opponent.choose(line[1], skill, past + [line[1]], 7)
      line[2].last_move
    })

    expect Set.of(replies).size == 3
  }
}

test "the page finds journeys that borrow moves in real play" {
  var positions: List<Game> = [played([])], borrowed = 0
  while positions.last() is some(game)
      and opponent.choose(game, :concierge, positions, 1) is some(move) {
    if plan(positions, :jade, :concierge, 1) is some(journey) {
      borrowed += journey.legs.count(leg => journey.borrows(leg))
    }

    positions.push(game.after(move))
  }

  expect borrowed > 0
}

// The claims would hold if no journey were found, or if a leg named the wrong driver or cable.
test "every guest who gets to the roof has a journey, with its true drivers and cables" (
  hotel: Hotel,
  seed: Int,
) {
  var game = Game(hotel, :gold), rng = random.new(seed)
  var line: List<Game> = [game]
  while game.winner() is none and line.size < 80 {
    moves = game.moves()
    game = game.after(moves[rng.below(moves.size)])
    line.push(game)
  }

  for crew in Crew.all {
    journeys = completed_journeys(line, crew)
    expect journeys.size == game.score(crew)
    expect Set.of(journeys.map(journey => journey.guest)).size == journeys.size
    for journey in journeys { expect_true_story(line, journey) }
  }
}

fn expect_true_story(line: [Game], journey: Journey) {
  var lifted = 0, cables = List<Cable>()
  for turn in 1..line.size {
    (before, after) = (line[turn - 1], line[turn])
    car = before.car_with(journey.guest) else continue
    if before.turn != journey.guest.crew { lifted += max(after.floor(car) - before.floor(car), 0) }
    if after.last_move is some(:reconnect(first, second)) and (car == first or car == second) {
      cables.push(after.rigging.cable_of(car))
    }
  }

  borrowed = journey.legs.filter(leg => journey.borrows(leg))
  expect borrowed.sum(leg => if leg is :ride(_, from, to, _) { to - from } else { 0 }) == lifted
  expect journey.legs.filter_map(leg => if leg is :rehang(_, cable) { cable } else { none })
    == cables
}

test "a forecast stops at a draw, and a drawn game has no plan" {
  for manner in Manner.all {
    line = forecast(line_of(draw_or_lose()), :jade, :concierge, manner, 1)
    expect line.size == 2 and line[1].last_move == Move.drive(:iris, -2)
  }

  expect raced(trading_cars(4), skill: :concierge).plan() is not none
  expect raced(trading_cars(8), skill: :concierge).plan() is none
}
