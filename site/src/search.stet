// Looks ahead through both crews' moves, to judge who is better placed.
import ./building { Car, Crew, cars, owner, roof }
import ./game { Game, Move, is_never_stuck }
import ./rigging { longest_drive }

// Ratings are in hundredths of a guest.
const guest_on_roof = 100
pub const victory = 10_000

// What it's worth to win a turn sooner. It has to be more than the opponent's whim.
const turn_sooner = 100

// How good the game is for the crew whose turn it is, if both play their best for `depth` turns.
// This is alpha-beta search: a rating outside `low` to `high` is cut off at that limit, since one
// of the crews already has something better.
pub fn rate(game: Game, depth: Int, low: Int, high: Int) -> Int {
  // These limits are far beyond any use, and keep the arithmetic from overflowing.
  require 0 <= depth <= 100 and low > Int.min_value() and high > Int.min_value()
  claim never panics except ["deep recursion"]
  claim min(worth(game, depth), high) <= result <= max(worth(game, depth), low)

  if game.winner() is some(winner) {
    // The depth that's left makes a quick win better than a slow one.
    prize = victory + turn_sooner * depth
    return if winner == game.turn { prize } else { -prize }
  }

  if depth <= 0 {
    return prospects(game, game.turn) - prospects(game, game.turn.rival())
  }

  proof is_never_stuck(game)
  moves = game.moves()
  var best = low
  for index, move in moves {
    invariant min(best_of(game, depth, moves[..index]), high) <= best or index == 0
    invariant best <= max(best_of(game, depth, moves), low)

    best = max(best, -rate(game.after(move), depth - 1, -high, -best))
    if best >= high { break }
  }

  best
}

// The rating that comes of trying every line of play, with no shortcuts.
pub spec fn worth(game: Game, depth: Int) -> Int {
  decreases (max(depth, 0), 1, 0)
  claim -top_worth(depth) <= result <= top_worth(depth)

  if game.winner() is some(winner) {
    return if winner == game.turn { top_worth(depth) } else { -top_worth(depth) }
  }

  if depth <= 0 {
    return prospects(game, game.turn) - prospects(game, game.turn.rival())
  }

  best_of(game, depth, game.moves())
}

spec fn top_worth(depth: Int) -> Int { victory + turn_sooner * max(depth, 0) }

spec fn best_of(game: Game, depth: Int, moves: [Move]) -> Int {
  decreases (max(depth, 0), 0, moves.size)
  claim -top_worth(depth) <= result <= top_worth(depth)
  claim every move in moves {
    depth <= 0 or not game.allows(move) or result >= -worth(game.after(move), depth - 1)
  }

  last = moves.last() else return -top_worth(depth)
  others = best_of(game, depth, moves[..moves.size - 1])
  if depth <= 0 or not game.allows(last) { return others }
  max(others, -worth(game.after(last), depth - 1))
}

// How well a crew's own guests are placed, whatever the other crew's are doing.
pub fn prospects(game: Game, crew: Crew) -> Int {
  claim never panics
  claim 0 <= result < victory / 2

  game.score(crew) * guest_on_roof + cars.sum(car => car_prospects(game, crew, car))
}

// A guest counts for their own crew in whichever car they ride. That's what leads the search to
// journeys in a rival's car, or on the end of a cable that the rival is about to wind.
fn car_prospects(game: Game, crew: Crew, car: Car) -> Int {
  claim never panics
  claim 0 <= result <= 2 * guest_on_roof

  (floor, guests) = (game.floor(car), game.cabins[car].count(crew))
  cable = game.rigging.cable_of(car)
  if guests == 0 {
    is_fetching = owner(car) == crew and game.cabins[car].is_empty() and game.holds(crew, cable)
    return if is_fetching and reaches_roof(game, car) { 2 * (roof - floor) } else { 0 }
  }

  if not reaches_roof(game, car) { return guests * (10 + floor) }

  longest_climb = longest_drive * cable.climb_per_notch(owner(car)).abs()
  turns_left = (roof - floor).ceil_div(longest_climb)
  guests * (70 - 10 * turns_left + control(game, crew, car))
}

// What it's worth to a crew's guest that their car's winch is in one crew's hands or the other's.
fn control(game: Game, crew: Crew, car: Car) -> Int {
  cable = game.rigging.cable_of(car)
  if game.holds(crew, cable) { return 10 }
  if not game.holds(crew.rival(), cable) { return 0 }
  if is_wanted_up(game, crew.rival(), car) { 15 } else { -10 }
}

// Whether a crew's own errands would lift this car: it has one of their guests in it, or it's the
// counterweight of a car that they need back in the lobby.
fn is_wanted_up(game: Game, crew: Crew, car: Car) -> Bool {
  game.cabins[car].count(crew) > 0
    or (owner(car) != crew and game.cabins[game.rigging.counterweight(car)].is_empty())
}

// A car is out of reach of the roof if its counterweight would get to the lobby first.
fn reaches_roof(game: Game, car: Car) -> Bool {
  cable = game.rigging.cable_of(car)
  game.rigging.lengths[Int(cable)] <= roof * cable.strands(owner(car).rival())
}
