// When a position has come up before, and how often it may.
import ./building { Crew, cars }
import ./game { Game }
import ./rigging { Cable }

// A game is drawn when a position has come up this many times.
pub const times_to_draw = 3

// It doesn't matter which guest is in which seat, or what the last move was.
pub fn is_same_position(first: Game, second: Game) -> Bool {
  first.turn == second.turn
    and first.rigging.floors == second.rigging.floors
    and first.rigging.pairs == second.rigging.pairs
    and Crew.all.all(crew => {
      first.score(crew) == second.score(crew)
        and Cable.all.all(cable => first.holds(crew, cable) == second.holds(crew, cable))
        and cars.all(car => first.cabins[car].count(crew) == second.cabins[car].count(crew))
    })
}

pub fn times_seen(game: Game, positions: [Game]) -> Int {
  positions.count(position => is_same_position(position, game))
}

// Whether a game that has been in these positions is drawn at the last of them.
pub fn ends_in_draw(positions: [Game]) -> Bool {
  positions.last() is some(last) and times_seen(last, positions) >= times_to_draw
}

// Whether it would draw a game that has been in these positions to go on to `next`.
pub fn draws(next: Game, positions: [Game]) -> Bool {
  times_seen(next, positions) + 1 >= times_to_draw
}
