// The rules as a player reads them, each proved of game.stet or race.stet. They have their own
// numbers, and not the code's constants, so that a slip in one of those is caught too.
import ./building { Car, Crew, owner }
import ./game { Game, Move }
import ./race { Race }
import ./repetition { is_same_position }
import ./rigging { Cable, Notches }

// A move is refused for these reasons, and for no other.
pub proof fn says_what_is_allowed(game: Game, move: Move) {
  claim game.allows(move)
    == (game.score(:gold) < 3 and game.score(:jade) < 3 and is_legal(game, move))
}

spec fn is_legal(game: Game, move: Move) -> Bool {
  match move {
    :drive(cable, notches) => not game.holds(game.turn.rival(), cable)
      and every car: Car { 0 <= game.floor(car) + climb(game, cable, notches, car) <= 8 }
    :transfer(from, to) => from != to
      and game.cabins[from].count(game.turn) > 0
      and game.cabins[to].count(:gold) + game.cabins[to].count(:jade) < 2
      and any bridge in game.hotel.bridges() {
        game.floor(from) == bridge.floor
          and bridge.west <= from <= bridge.east
          and game.floor(to) == bridge.floor
          and bridge.west <= to <= bridge.east
      }
    :reconnect(first, second) => first < second
      and (second <= 2 or first >= 3)
      and game.floor(first) == game.floor(second)
      and game.last_move != move
  }
}

// How far a drive lifts a car. A notch is one floor, or two for a fast car.
spec fn climb(game: Game, cable: Cable, notches: Notches, car: Car) -> Int {
  if game.rigging.cable_of(car) != cable { return 0 }
  match (cable, owner(car)) {
    (:rose, :gold) => 2 * notches
    (:iris, :jade) => -2 * notches
    (_, :gold) => notches
    (_, :jade) => -notches
  }
}

// A drive moves its own pair, by just what was asked, and no other move shifts a car.
pub proof fn says_where_cars_go(game: Game, move: Move, car: Car) {
  require game.allows(move)

  claim game.after(move).floor(car) - game.floor(car)
    == if move is :drive(cable, notches) { climb(game, cable, notches, car) } else { 0 }
}

// A reconnection trades its two cars' cables, and no other move changes a car's cable.
pub proof fn says_where_cables_go(game: Game, move: Move, car: Car) {
  require game.allows(move)

  spec giver = match move {
    :reconnect(first, second) if car == first => second
    :reconnect(first, second) if car == second => first
    else => car
  }

  claim game.after(move).rigging.cable_of(car) == game.rigging.cable_of(giver)
}

// A crew holds the winch that it drove last, and no other.
pub proof fn says_who_holds_a_winch(game: Game, move: Move, crew: Crew, cable: Cable) {
  require game.allows(move)

  claim game.after(move).holds(crew, cable) == match move {
    :drive(driven, _) if crew == game.turn => cable == driven
    else => game.holds(crew, cable)
  }

  claim game.after(move).last_move == move
}

// No reply can put the cars and cables back as they were before a drive or a reconnection.
pub proof fn cannot_be_undone(game: Game, move: Move, reply: Move) {
  require game.allows(move) and game.after(move).allows(reply) and move is not :transfer(_, _)

  claim game.after(move).after(reply).rigging != game.rigging
}

// The first crew to three wins, and if one car brings both to three, its driver does.
pub proof fn says_who_wins(game: Game, move: Move) {
  require game.allows(move)

  spec next = game.after(move)
  claim next.winner()
    == if next.score(game.turn) >= 3 {
      some(game.turn)
    } else if next.score(game.turn.rival()) >= 3 {
      some(game.turn.rival())
    } else {
      none
    }
}

// These make two positions the same, and nothing else counts.
pub proof fn says_what_a_position_is(first: Game, second: Game) {
  spec have_same_crews = every crew: Crew {
    first.score(crew) == second.score(crew)
      and every cable: Cable { first.holds(crew, cable) == second.holds(crew, cable) }
  }

  spec have_same_cars = every car: Car {
    first.floor(car) == second.floor(car)
      and first.rigging.cable_of(car) == second.rigging.cable_of(car)
      and every crew: Crew {
        first.cabins[car].count(crew) == second.cabins[car].count(crew)
      }
  }

  claim is_same_position(first, second)
    == (first.turn == second.turn and have_same_crews and have_same_cars)
}

// A game ends just at three guests or a position's third time, and no move follows.
pub proof fn says_when_a_game_ends(race: Race, move: Move) {
  spec times = race.history.positions.count(position => is_same_position(position, race.game()))
  claim race.is_drawn() == (times >= 3)
  claim race.is_over() == (times >= 3 or any crew: Crew { race.game().score(crew) >= 3 })
  claim race.allows(move) == (not race.is_over() and is_legal(race.game(), move))
}
