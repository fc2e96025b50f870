// How the page chooses its move.
import json { Json }
import random
import ./building { Car, Crew, roof }
import ./game { Game, Move, guests_to_win }
import ./repetition { draws, times_seen }
import ./search

// `depth` is how many turns it looks ahead, and `whim` is how far chance can sway its ratings.
pub table Skill | title: Str  | depth: Int | whim: Int {
  bellhop       | "Bellhop"   | 1          | 45
  concierge     | "Concierge" | 3          | 12
  manager       | "Manager"   | 6          | 4
}

pub Skill is Json

// A move that brings up a position again loses this much, so the page breaks off a tug of war.
const repeat_penalty = 25

// The rating of a move that draws.
const even_game = 0

pub data Stop { car: Car, floor: Int }

// Where a drive would leave the other crew's car. Only a drive moves one.
pub fn linked_stop(game: Game, move: Move) -> Stop? {
  require game.allows(move)
  claim (result is not none) == (move is :drive(_, _))
  claim if result is some(stop) {
    game.after(move).floor(stop.car) == stop.floor
      and stop.floor != game.floor(stop.car)
      and building.owner(stop.car) != game.turn
  }

  stop_of(game, move, game.turn.rival())
}

fn stop_of(game: Game, move: Move, crew: Crew) -> Stop? {
  :drive(cable, notches) = move else return none
  Stop { car: game.rigging.car_on(cable, crew), floor: game.rigging.stop(cable, notches, crew) }
}

// Picks a move for the crew whose turn it is. `earlier` has the positions that the game has been
// in.
pub fn choose(game: Game, skill: Skill, earlier: [Game], seed: Int) -> Move? {
  claim never panics except ["deep recursion"]
  claim (result is none) == game.moves().is_empty()
  claim if result is some(move) { game.allows(move) }

  // It has checked where the linked car will stop.
  claim if result is some(move) { linked_stop(game, move) called }

  // It never misses a move that wins.
  claim if result is some(move) and game.moves().any(other => wins(game, other, game.turn)) {
    wins(game, move, game.turn)
  }

  // It never lifts the other crew's last guest to the roof while it has anything else to do.
  claim if result is some(move) and wins(game, move, game.turn.rival()) {
    every other in game.moves() { wins(game, other, game.turn.rival()) }
  }

  // It plays at the strength that it's given: looking that many turns ahead, no move on its
  // shortlist beats this one by as much as its whim.
  claim if result is some(move) {
    every other in shortlist(game) { is_as_good(game, skill, earlier, move, other) }
  }

  // It never draws a game that it sees how to win, or walks into a loss when it could draw.
  claim if result is some(move) {
    every other in shortlist(game) {
      if draws(game.after(move), earlier) {
        draws(game.after(other), earlier) or outlook(game, skill, other) < search.victory
      } else {
        not draws(game.after(other), earlier) or outlook(game, skill, move) > -search.victory
      }
    }
  }

  candidates = shortlist(game)
  if candidates.is_empty() { return none }
  candidates[best_index(game, candidates, skill, earlier, seed)]
}

spec fn wins(game: Game, move: Move, crew: Crew) -> Bool {
  game.allows(move) and game.after(move).winner() == crew
}

// The moves that win, or else those that don't hand over the game, or else all of them.
fn shortlist(game: Game) -> List<Move> {
  claim every move in result { linked_stop(game, move) called }

  // Unless it can win at once, it leaves out no move that keeps the game going.
  claim game.moves().any(move => wins(game, move, game.turn))
    or every move in game.moves() { result.has(move) or wins(game, move, game.turn.rival()) }

  moves = game.moves()
  var winning = List<Move>(), safe = List<Move>()
  for index, move in moves {
    invariant winning == moves[..index].filter(other => wins(game, other, game.turn))
    invariant safe == moves[..index].filter(other => game.after(other).winner() is none)

    winner = foreseen_winner(game, move)
    if winner == game.turn { winning.push(move) }
    if winner is none { safe.push(move) }
  }

  if not winning.is_empty() { return winning }
  if safe.is_empty() { moves } else { safe }
}

// Who would win by this move, going by where the linked car and the crew's own would stop.
fn foreseen_winner(game: Game, move: Move) -> Crew? {
  require game.allows(move)
  claim result == game.after(move).winner()

  stops = (try linked_stop(game, move), try stop_of(game, move, game.turn))
  if reaches_three(game, game.turn, stops) { return game.turn }
  if reaches_three(game, game.turn.rival(), stops) { game.turn.rival() } else { none }
}

fn reaches_three(game: Game, crew: Crew, stops: (Stop, Stop)) -> Bool {
  game.score(crew) + arrivals(game, crew, stops.0) + arrivals(game, crew, stops.1) >= guests_to_win
}

fn arrivals(game: Game, crew: Crew, stop: Stop) -> Int {
  if stop.floor == roof { game.cabins[stop.car].count(crew) } else { 0 }
}

fn best_index(game: Game, moves: [Move], skill: Skill, earlier: [Game], seed: Int) -> Int {
  proved require not moves.is_empty() and every move in moves { game.allows(move) }
  claim 0 <= result < moves.size
  claim every other in moves { is_as_good(game, skill, earlier, moves[result], other) }

  var rng = random.stream(seed, earlier.size)
  var best = 0, best_rating = -2 * search.victory
  for index, move in moves {
    invariant every other in moves[..index] { merit(game, skill, earlier, other) <= best_rating }
    invariant best_rating == -2 * search.victory
      or best_rating < merit(game, skill, earlier, moves[best]) + skill.whim

    next = game.after(move)
    whim = rng.below(skill.whim)
    rating = if draws(next, earlier) {
      even_game + whim
    } else {
      bias = whim - times_seen(next, earlier) * repeat_penalty
      bias - search.rate(next, skill.depth - 1, -2 * search.victory, bias - best_rating)
    }

    if rating > best_rating { (best, best_rating) = (index, rating) }
  }

  best
}

spec fn is_as_good(game: Game, skill: Skill, earlier: [Game], move: Move, other: Move) -> Bool {
  merit(game, skill, earlier, move) + skill.whim > merit(game, skill, earlier, other)
}

spec fn merit(game: Game, skill: Skill, earlier: [Game], move: Move) -> Int {
  match times_seen(game.after(move), earlier) {
    0 => outlook(game, skill, move)
    1 => outlook(game, skill, move) - repeat_penalty
    else => 0
  }
}

// What a move is worth as far as this strength looks ahead, with no thought of the game's past.
spec fn outlook(game: Game, skill: Skill, move: Move) -> Int {
  -search.worth(game.after(move), skill.depth - 1)
}
