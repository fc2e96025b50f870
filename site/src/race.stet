// A game together with its past.
import json { Json }
import ./building { Crew }
import ./game { Game, Move }
import ./hotel { Hotel }
import ./opponent { Skill }

// The page plays Jade with this `skill`. If that's none, a second person does.
pub data Setup { hotel: Hotel = :meridian, first: Crew = :gold, skill: Skill? = :concierge }

pub Setup is Json

// A move, and the game as it stood just before it.
pub data Turn { before: Game, move: Move }

pub type Race {
  pub readonly setup: Setup,
  pub readonly seed: Int,
  pub readonly game: Game,
  pub readonly turns: List<Turn> = [],
}

pub fn Race.new(setup: Setup, seed: Int) -> Race {
  Race { setup, seed, game: Game(setup.hotel, setup.first) }
}

pub fn Race.is_person(self, crew: Crew) -> Bool { crew == :gold or @setup.skill is none }

pub fn Race.positions(self) -> List<Game> { @turns.map(turn => turn.before) + [@game] }

// The seed makes this the same each time that it's asked, so taking a move back gives no new luck.
pub fn Race.best_move(self, skill: Skill) -> Move? {
  opponent.choose(@game, skill, @positions(), @seed)
}

// Returns false, and changes nothing, if the rules don't allow the move.
pub fn Race.play(edit self, move: Move) -> Bool {
  claim result == (old @game).allows(move)
  claim if result { @game == (old @game).after(move) } else { identical(self, old self) }

  if not @game.allows(move) { return false }
  @turns.push(Turn { before: @game, move })
  @game = @game.after(move)
  true
}

fn Race.last_turn_of_a_person(self) -> Int? {
  @turns.find_last_where(turn => @is_person(turn.before.turn))
}

pub fn Race.can_undo(self) -> Bool { @last_turn_of_a_person() is not none }

// Takes back the last move that a person made, and the page's reply to it.
pub fn Race.undo(edit self) {
  index = @last_turn_of_a_person() else return
  @game = @turns[index].before
  @turns.truncate(index)
}
