// How the page chooses its move.
import json { Json }
import random
import ./building { Car, Crew, cars }
import ./game { Game, Move }
import ./search

// `depth` is how many turns it looks ahead, and `whim` is how far chance can sway its ratings.
pub table Skill | title: Str  | depth: Int | whim: Int {
  bellhop       | "Bellhop"   | 1          | 45
  concierge     | "Concierge" | 3          | 12
  manager       | "Manager"   | 6          | 4
}

pub Skill is Json

// A move that repeats a position loses this much each time, so the page breaks off a tug of war.
const repeat_penalty = 25

pub data Stop { car: Car, floor: Int }

// Where a drive would leave the other crew's car. Only a drive moves one.
pub fn linked_stop(game: Game, move: Move) -> Stop? {
  require game.allows(move)
  claim (result is not none) == (move is :drive(_, _))
  claim if result is some(stop) {
    game.after(move).floor(stop.car) == stop.floor
      and stop.floor != game.floor(stop.car)
      and building.owner(stop.car) != game.turn
  }

  :drive(cable, notches) = move else return none
  rival = game.turn.rival()
  Stop { car: game.rigging.car_on(cable, rival), floor: game.rigging.stop(cable, notches, rival) }
}

// Picks a move for the crew whose turn it is. `earlier` has the positions that the game has been
// in.
pub fn choose(game: Game, skill: Skill, earlier: [Game], seed: Int) -> Move? {
  claim (result is none) == game.moves().is_empty()
  claim if result is some(move) { game.allows(move) }

  // It never misses a move that wins.
  claim if result is some(move) and game.moves().any(other => wins(game, other, game.turn)) {
    wins(game, move, game.turn)
  }

  // It never lifts the other crew's last guest to the roof while it has anything else to do.
  claim if result is some(move) and wins(game, move, game.turn.rival()) {
    every other in game.moves() { wins(game, other, game.turn.rival()) }
  }

  candidates = shortlist(game)
  if candidates.is_empty() { return none }
  candidates[best_index(game, candidates, skill, earlier, seed)]
}

fn wins(game: Game, move: Move, crew: Crew) -> Bool {
  game.allows(move) and game.after(move).winner() == crew
}

// Tries each move on a copy of the hotel, to see where both cars stop and who gets out.
fn shortlist(game: Game) -> List<Move> {
  moves = game.moves()
  winning = moves.filter(move => wins(game, move, game.turn))
  if not winning.is_empty() { return winning }
  safe = moves.filter(move => not wins(game, move, game.turn.rival()))
  if safe.is_empty() { moves } else { safe }
}

fn best_index(game: Game, moves: [Move], skill: Skill, earlier: [Game], seed: Int) -> Int {
  require not moves.is_empty()
  claim 0 <= result < moves.size

  var rng = random.stream(seed, earlier.size)
  var best = 0, best_rating = -2 * search.victory
  for index, move in moves {
    next = game.after(move)
    repeats = earlier.count(position => looks_the_same(position, next))
    bias = rng.below(skill.whim) - repeats * repeat_penalty
    limit = bias - best_rating
    rating = bias - search.rate(next, skill.depth - 1, -2 * search.victory, limit)
    if rating > best_rating { (best, best_rating) = (index, rating) }
  }

  best
}

fn looks_the_same(first: Game, second: Game) -> Bool {
  first.turn == second.turn and first.rigging == second.rigging and Crew.all.all(crew => {
    first.score(crew) == second.score(crew)
      and cars.all(car => first.cabins[car].count(crew) == second.cabins[car].count(crew))
  })
}
