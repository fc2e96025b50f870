// A race as it's kept between visits. Only its moves are kept, and they're played again through the
// rules, so nothing that's been saved can put the hotel in a state that the rules forbid.
import json { Json }
import ./game { Move }
import ./race { Race, Setup }

// The page's reply may save over a damaged save before anyone has seen the notice, so it passes on
// what was lost as `earlier_loss`.
pub data SavedRace { setup: Setup, seed: Int, moves: List<Move>, earlier_loss: Loss? = none }

pub SavedRace is Json

pub fn pack(race: Race) -> SavedRace {
  SavedRace { setup: race.setup, seed: race.seed, moves: race.history.moves }
}

// It stops at the first move that isn't allowed, which may be one that follows a draw.
pub fn unpack(saved: SavedRace) -> Race {
  claim never panics
  claim result.setup == saved.setup and result.seed == saved.seed
  claim result.history.moves.size <= saved.moves.size
  claim every index, move in result.history.moves { move == saved.moves[index] }
  claim if saved.moves.get(result.history.moves.size) is some(move) { not result.allows(move) }

  var race = Race(saved.setup, saved.seed)
  for done, move in saved.moves {
    invariant race.setup == saved.setup
      and race.seed == saved.seed
      and race.history.moves.size == done

    if not race.play(move) { break }
  }

  race
}

// Why the race that was opened isn't all of the one that was saved.
pub type Loss = cut_short(moves_kept: Int) | unreadable

pub Loss is Json

pub fn loss_from(saved: SavedRace, opened: Race) -> Loss? {
  if opened.history.moves.size < saved.moves.size {
    :cut_short(opened.history.moves.size)
  } else {
    saved.earlier_loss
  }
}

// A loss is reported just when saving the race again wouldn't give the same save.
pub proof fn no_loss_is_silent(saved: SavedRace) {
  claim (loss_from(saved, unpack(saved)) is none) == (pack(unpack(saved)) == saved)
}

// A save and a reload give back the very race: its setup, its seed, its position and its past.
pub proof fn reload_gives_the_race_back(race: Race) {
  claim unpack(pack(race)) == race

  spec again = unpack(pack(race))
  prove every count in 0..=again.history.moves.size {
    again.history.positions[count] == race.history.positions[count]
  } by {
    same_moves_give_same_game(race, again, count)
  }
}

proof fn same_moves_give_same_game(race: Race, again: Race, count: Int) {
  require again.setup == race.setup
    and 0 <= count <= again.history.moves.size <= race.history.moves.size
  require every index, move in again.history.moves { move == race.history.moves[index] }

  claim again.history.positions[count] == race.history.positions[count]

  if count > 0 { same_moves_give_same_game(race, again, count - 1) }
}

pub proof fn text_reads_back(saved: SavedRace) {
  claim json.try_decode<SavedRace>(json.encode(saved)) == saved
}
