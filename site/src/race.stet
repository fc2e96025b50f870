// A game together with its past.
import ./building { Crew }
import ./game { Game, Move }
import ./hotel { Hotel }

pub data Setup { hotel: Hotel = :meridian, first: Crew = :gold }

// A move, and the game as it stood just before it.
pub data Turn { before: Game, move: Move }

pub type Race {
  pub readonly setup: Setup,
  pub readonly game: Game,
  pub readonly turns: List<Turn> = [],
}

pub fn Race.new(setup: Setup) -> Race { Race { setup, game: Game(setup.hotel, setup.first) } }

// Returns false, and changes nothing, if the rules don't allow the move.
pub fn Race.play(edit self, move: Move) -> Bool {
  claim result == (old @game).allows(move)
  claim if result { @game == (old @game).after(move) } else { identical(self, old self) }

  if not @game.allows(move) { return false }
  @turns.push(Turn { before: @game, move })
  @game = @game.after(move)
  true
}
