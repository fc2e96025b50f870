// Looks ahead through both crews' moves, to judge who is better placed.
import ./building { Car, Crew, cars, owner, roof }
import ./game { Game }
import ./rigging { longest_drive }

// Ratings are in hundredths of a guest.
const guest_on_roof = 100
pub const victory = 10_000

// How good the game is for the crew whose turn it is, if both play their best for `depth` turns.
// This is alpha-beta search: a rating outside `low` to `high` is cut off at that limit, since one
// of the crews already has something better.
pub fn rate(game: Game, depth: Int, low: Int, high: Int) -> Int {
  if game.winner() is some(winner) {
    // The depth that's left makes a quick win better than a slow one.
    return if winner == game.turn { victory + depth } else { -victory - depth }
  }

  if depth <= 0 {
    return prospects(game, game.turn) - prospects(game, game.turn.rival())
  }

  var best = low
  for move in game.moves() {
    best = max(best, -rate(game.after(move), depth - 1, -high, -best))
    if best >= high { break }
  }

  best
}

// How well a crew's own guests are placed, whatever the other crew's are doing.
pub fn prospects(game: Game, crew: Crew) -> Int {
  game.score(crew) * guest_on_roof + cars.sum(car => car_prospects(game, crew, car))
}

// A guest counts for their own crew in whichever car they ride. That's what leads the search to
// journeys in a rival's car, or on the end of a cable that the rival is about to wind.
fn car_prospects(game: Game, crew: Crew, car: Car) -> Int {
  (floor, guests) = (game.floor(car), game.cabins[car].count(crew))
  cable = game.rigging.cable_of(car)
  if guests == 0 {
    is_fetching = owner(car) == crew and game.cabins[car].is_empty() and game.holds(crew, cable)
    return if is_fetching and reaches_roof(game, car) { 2 * (roof - floor) } else { 0 }
  }

  if not reaches_roof(game, car) { return guests * (10 + floor) }

  longest_climb = longest_drive * cable.climb_per_notch(owner(car)).abs()
  turns_left = (roof - floor).ceil_div(longest_climb)
  guests * (70 - 10 * turns_left + control(game, crew, car))
}

// What it's worth to a crew's guest that their car's winch is in one crew's hands or the other's.
fn control(game: Game, crew: Crew, car: Car) -> Int {
  cable = game.rigging.cable_of(car)
  if game.holds(crew, cable) { return 10 }
  if not game.holds(crew.rival(), cable) { return 0 }
  if is_wanted_up(game, crew.rival(), car) { 15 } else { -10 }
}

// Whether a crew's own errands would lift this car: it has one of their guests in it, or it's the
// counterweight of a car that they need back in the lobby.
fn is_wanted_up(game: Game, crew: Crew, car: Car) -> Bool {
  game.cabins[car].count(crew) > 0
    or (owner(car) != crew and game.cabins[game.rigging.counterweight(car)].is_empty())
}

// A car is out of reach of the roof if its counterweight would get to the lobby first.
fn reaches_roof(game: Game, car: Car) -> Bool {
  cable = game.rigging.cable_of(car)
  game.rigging.lengths[Int(cable)] <= roof * cable.strands(owner(car).rival())
}
