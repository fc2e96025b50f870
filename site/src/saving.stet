// A race as it's kept between visits. Only its moves are kept, and they're played again through the
// rules, so nothing that's been saved can put the hotel in a state that the rules forbid.
import json { Json }
import ./game { Move }
import ./race { Race, Setup }

pub data SavedRace { setup: Setup, seed: Int, moves: List<Move> }

pub SavedRace is Json

pub fn pack(race: Race) -> SavedRace {
  SavedRace { setup: race.setup, seed: race.seed, moves: race.turns.map(turn => turn.move) }
}

// It stops at the first move that isn't allowed.
pub fn unpack(saved: SavedRace) -> Race {
  var race = Race(saved.setup, saved.seed)
  for move in saved.moves {
    if not race.play(move) { break }
  }

  race
}
