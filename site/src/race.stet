// A game together with its past.
import json { Json }
import ./building { Crew }
import ./game { Game, Move, is_never_stuck }
import ./hotel { Hotel }
import ./journey { Journey }
import ./opponent { Skill }
import ./repetition { is_same_position, times_to_draw }

// The page plays Jade with this `skill`. If that's none, a second person does.
pub data Setup { hotel: Hotel = :meridian, first: Crew = :gold, skill: Skill? = :concierge }

pub Setup is Json

// A move, and the game as it stood just before it.
pub data Turn { before: Game, move: Move }

pub type Race {
  pub readonly setup: Setup,
  pub readonly seed: Int,
  pub readonly game: Game,
  pub readonly turns: List<Turn> = [],
}
  // The turns are the true story of the game: they start from the setup, each was allowed, and
  // each leads to the next.
  claim position(@turns, @game, 0) == Game(@setup.hotel, @setup.first)
  claim every index, turn in @turns {
    turn.before.allows(turn.move)
      and turn.before.after(turn.move) == position(@turns, @game, index + 1)
  }
  // No move follows the third time that a position comes up.
  claim every index, turn in @turns { turns_from(@turns[..index], turn.before) < 2 }

// How many of these turns were made from this position.
fn turns_from(turns: [Turn], game: Game) -> Int {
  turns.count(turn => is_same_position(turn.before, game))
}

// The game as it stood after this many turns.
pub spec fn position(turns: [Turn], now: Game, count: Int) -> Game {
  if 0 <= count < turns.size { turns[count].before } else { now }
}

pub fn Race.new(setup: Setup, seed: Int) -> Race {
  claim result.setup == setup and result.seed == seed and result.turns.is_empty()

  Race { setup, seed, game: Game(setup.hotel, setup.first) }
}

pub fn Race.is_person(self, crew: Crew) -> Bool { crew == :gold or @setup.skill is none }

pub fn Race.positions(self) -> List<Game> {
  claim result.size == @turns.size + 1
  claim every count, game in result { game == position(@turns, @game, count) }

  @turns.map(turn => turn.before) + [@game]
}

pub fn Race.is_drawn(self) -> Bool { turns_from(@turns, @game) + 1 >= times_to_draw }

pub fn Race.is_over(self) -> Bool { @game.winner() is not none or @is_drawn() }

// A Game knows nothing of its past, so it goes on allowing moves after a draw. These two don't.
pub fn Race.allows(self, move: Move) -> Bool { @game.allows(move) and not @is_drawn() }

pub fn Race.moves(self) -> List<Move> {
  claim every move: Move { result.has(move) == @allows(move) }

  if @is_drawn() { [] } else { @game.moves() }
}

pub fn Race.would_draw(self, move: Move) -> Bool {
  @allows(move) and repetition.draws(@game.after(move), @positions())
}

// The page's move, if it's the page's turn. The seed makes this the same each time that it's asked,
// so taking a move back gives no new luck.
pub fn Race.reply(self) -> Move? {
  claim (result is none) == (@is_person(@game.turn) or @is_over())
  claim if result is not none {
    @setup.skill is some(skill) and result == opponent.choose(@game, skill, @positions(), @seed)
  }

  proof is_never_stuck(@game)
  if @is_person(@game.turn) or @is_drawn() { return none }
  opponent.choose(@game, try @setup.skill, @positions(), @seed)
}

// A hint is the manager's move, whoever the rival is.
pub fn Race.hint(self) -> Move? {
  claim (result is none) == @is_over()

  proof is_never_stuck(@game)
  if @is_drawn() { return none }
  opponent.choose(@game, :manager, @positions(), @seed)
}

// The journey that the page has in mind for one of its guests.
pub fn Race.plan(self) -> Journey? {
  claim result
    == if @setup.skill is some(skill) {
      journey.plan(@positions(), :jade, skill, @seed)
    } else {
      none
    }

  journey.plan(@positions(), :jade, try @setup.skill, @seed)
}

// Returns false, and changes nothing, if the rules don't allow the move.
pub fn Race.play(edit self, move: Move) -> Bool {
  claim result == (old self).allows(move)
  claim if result { @game == (old @game).after(move) } else { identical(self, old self) }
  claim if result { @is_drawn() == (old self).would_draw(move) }
  claim if result { @turns == old @turns + [Turn { before: old @game, move }] }
  claim @setup == old @setup and @seed == old @seed

  if not @allows(move) { return false }
  @turns.push(Turn { before: @game, move })
  @game = @game.after(move)
  true
}

fn Race.last_turn_of_a_person(self) -> Int? {
  @turns.find_last_where(turn => @is_person(turn.before.turn))
}

pub fn Race.can_undo(self) -> Bool {
  claim result == any turn in @turns { turn.before.turn == :gold or @setup.skill is none }

  @last_turn_of_a_person() is not none
}

// Whether someone would lose a game of theirs if this race were replaced.
pub fn Race.is_at_stake(self) -> Bool {
  claim result
    == (not @is_over() and any turn in @turns { turn.before.turn == :gold or @setup.skill is none })

  @can_undo() and not @is_over()
}

// Takes back the last move that a person made, and the page's reply to it.
pub fn Race.undo(edit self) {
  claim if not (old self).can_undo() { identical(self, old self) }
  claim @setup == old @setup and @seed == old @seed

  // It goes back to a person's turn in the game that was played, and only the page has moved since.
  claim if (old self).can_undo() {
    @turns.size < (old @turns).size
      and @turns == (old @turns)[..@turns.size]
      and @game == (old @turns)[@turns.size].before
      and @is_person(@game.turn)
      and every turn in (old @turns)[@turns.size + 1..] { not @is_person(turn.before.turn) }
  }

  index = @last_turn_of_a_person() else return
  @game = @turns[index].before
  @turns.truncate(index)
}

// Undo gives back the very race that a person moved in, whether or not the page has replied.
pub fn undo_gives_the_race_back(race: Race, move: Move, reply: Move?) -> Bool {
  claim result

  var later = copy race
  if not race.is_person(race.game.turn) or not later.play(move) { return true }
  if reply is some(answer) and not later.is_person(later.game.turn) { _ = later.play(answer) }
  later.undo()
  later == race
}
