import random
import ./helpers { moves_of, played, raced, trading_cars }
import ./hotel { Hotel }
import ./race { Race, Setup }

test "the opening's third time draws the game, and no move follows" {
  expect not raced(trading_cars(7)).is_over()
  var race = raced(trading_cars(8))
  expect race.is_drawn() and race.game().winner() is none
  expect race.moves().is_empty() and race.hint() is none
  expect not race.play(:drive(:pearl, 1))
}

test "positions that were undone no longer count" {
  var race = raced(trading_cars(8))
  for _ in 0..5 { race.undo() }
  for move in trading_cars(8)[3..] { expect race.play(move) }
  expect race.is_drawn()
}

test "a position is a different one if its winches are in other hands" {
  round = moves_of("A5 E2 A4 EL")
  moves = round + round + round
  expect raced(moves[..8]).game().rigging == played([]).rigging
  expect [8, 9, 10].map(count => raced(moves[..count]).is_drawn()) == [false, false, true]
}

test "a reconnection that's barred for a turn doesn't make a position different" {
  barred = played(moves_of("B4 E4 E=F A=B"))
  free = played(moves_of("B4 E4 A=B E=F"))
  expect free.allows(:reconnect(0, 1)) and not barred.allows(:reconnect(0, 1))
  expect is_same_position(barred, free)
}

test "nor does it matter which of a crew's guests is in a car" {
  start = played(moves_of("B4 E4"))
  swapped = played(moves_of("B4 E4 A>F E2 B>A EL F>B E4"))
  expect swapped.cabins != start.cabins and is_same_position(swapped, start)
}

// All that counts in a position, written out.
fn described(game: Game) -> Text {
  crews = Crew.all.map(crew => {
    "{game.score(crew)} {Cable.all.first_where(cable => game.holds(crew, cable))?.name else "-"}"
  })

  shafts = cars.map(car => {
    guests = game.cabins[car].guests().map(guest => "{guest.crew.name}").sorted()
    "{game.floor(car)} {game.rigging.cable_of(car).name} {guests.join(" ")}"
  })

  "{game.turn.name}, {crews.join(", ")}, {shafts.join(", ")}"
}

test "through any moves and Undo, a game ends just at three guests or a position's third time" {
  var rng = random.new(1), draws = 0
  for round in 0..60 {
    var race =
      Race(Setup { hotel: Hotel.all[round % 3], first: Crew.all[round % 2], skill: none }, 1)
    var past: List<Text> = [described(race.game())]
    for _ in 0..60 {
      if race.is_over() or (race.can_undo() and rng.below(8) == 0) {
        race.undo()
        _ = past.pop()
      } else {
        // Moves that are picked evenly would seldom repeat a position.
        repeating = race.moves().filter(move => past.has(described(race.game().after(move))))
        moves = if repeating.is_empty() or rng.below(4) == 0 { race.moves() } else { repeating }
        expect race.play(moves[rng.below(moves.size)])
        past.push(described(race.game()))
      }

      now = described(race.game())
      is_third_time = past.count(position => position == now) == 3
      expect race.is_drawn() == is_third_time
      expect race.is_over() == (is_third_time or Crew.all.any(crew => race.game().score(crew) >= 3))
      expect race.moves().is_empty() == race.is_over()
      draws += Int(is_third_time)
    }
  }

  expect draws >= 20
}
