// A whole game, with its setup and its past. Each of its positions is a Game.
import json { Json }
import ./building { Crew }
import ./game { Game, Move, is_never_stuck }
import ./history { History }
import ./hotel { Hotel }
import ./journey { Journey }
import ./opponent { Skill }
import ./repetition { draws, times_seen }

// The page plays Jade with this `skill`. If that's none, a second person does.
pub data Setup { hotel: Hotel = :meridian, first: Crew = :gold, skill: Skill? = :concierge }

pub Setup is Json

pub type Race { pub readonly setup: Setup, pub readonly seed: Int, pub readonly history: History }
  claim @history.positions[0] == Game(@setup.hotel, @setup.first)
  // No move follows the third time that a position comes up.
  claim every index, before in @history.earlier() {
    times_seen(before, @history.positions[..index]) < 2
  }

pub fn Race.new(setup: Setup, seed: Int) -> Race {
  claim result.setup == setup and result.seed == seed and result.history.moves.is_empty()

  Race { setup, seed, history: History(Game(setup.hotel, setup.first)) }
}

pub fn Race.game(self) -> read Game { @history.game() }

pub fn Race.is_person(self, crew: Crew) -> Bool { crew == :gold or @setup.skill is none }

pub fn Race.is_drawn(self) -> Bool { draws(@game(), @history.earlier()) }

pub fn Race.is_over(self) -> Bool { @game().winner() is not none or @is_drawn() }

// A Game knows nothing of its past, so it goes on allowing moves after a draw. These two don't.
pub fn Race.allows(self, move: Move) -> Bool { @game().allows(move) and not @is_drawn() }

pub fn Race.moves(self) -> List<Move> {
  claim every move: Move { result.has(move) == @allows(move) }

  if @is_drawn() { [] } else { @game().moves() }
}

pub fn Race.would_draw(self, move: Move) -> Bool {
  @allows(move) and draws(@game().after(move), @history.positions)
}

// The page's move, if it's the page's turn. The seed makes this the same each time that it's asked,
// so taking a move back gives no new luck.
pub fn Race.reply(self) -> Move? {
  claim (result is none) == (@is_person(@game().turn) or @is_over())
  claim if result is not none {
    @setup.skill is some(skill)
      and result == opponent.choose(@game(), skill, @history.positions, @seed)
  }

  proof is_never_stuck(@game())
  if @is_person(@game().turn) or @is_drawn() { return none }
  opponent.choose(@game(), try @setup.skill, @history.positions, @seed)
}

// A hint is the manager's move, whoever the rival is.
pub fn Race.hint(self) -> Move? {
  claim (result is none) == @is_over()

  proof is_never_stuck(@game())
  if @is_drawn() { return none }
  opponent.choose(@game(), :manager, @history.positions, @seed)
}

// The journey that the page has in mind for one of its guests.
pub fn Race.plan(self) -> Journey? {
  claim result
    == if @setup.skill is some(skill) {
      journey.plan(@history.positions, :jade, skill, @seed)
    } else {
      none
    }

  journey.plan(@history.positions, :jade, try @setup.skill, @seed)
}

// Returns false, and changes nothing, if the rules don't allow the move.
pub fn Race.play(edit self, move: Move) -> Bool {
  claim result == (old self).allows(move)
  claim if result { @game() == (old self).game().after(move) } else { identical(self, old self) }
  claim if result { @is_drawn() == (old self).would_draw(move) }
  claim if result { @history.moves == old @history.moves + [move] }
  claim if result { @history.earlier() == old @history.positions }
  claim @setup == old @setup and @seed == old @seed

  if not @allows(move) { return false }
  @history.add(move)
  true
}

fn Race.last_turn_of_a_person(self) -> Int? {
  @history.earlier().find_last_where(before => @is_person(before.turn))
}

pub fn Race.can_undo(self) -> Bool {
  claim result == any before in @history.earlier() { before.turn == :gold or @setup.skill is none }

  @last_turn_of_a_person() is not none
}

// Whether someone would lose a game of theirs if this race were replaced.
pub fn Race.is_at_stake(self) -> Bool {
  claim result
    == (not @is_over()
      and any before in @history.earlier() { before.turn == :gold or @setup.skill is none })

  @can_undo() and not @is_over()
}

// Takes back the last move that a person made, and the page's reply to it.
pub fn Race.undo(edit self) {
  claim if not (old self).can_undo() { identical(self, old self) }
  claim @setup == old @setup and @seed == old @seed

  // It goes back to a person's turn in the game that was played, and only the page has moved since.
  claim if (old self).can_undo() {
    kept = @history.moves.size
    kept < (old @history).moves.size
      and @history.moves == (old @history).moves[..kept]
      and @history.positions == (old @history).positions[..=kept]
      and @is_person(@game().turn)
      and every before in (old @history).earlier()[kept + 1..] { not @is_person(before.turn) }
  }

  @history.take_back(@last_turn_of_a_person() else return)
}

// Undo gives back the very race that a person moved in, whether or not the page has replied.
pub fn undo_gives_the_race_back(race: Race, move: Move, reply: Move?) -> Bool {
  claim result

  var later = copy race
  if not race.is_person(race.game().turn) or not later.play(move) { return true }
  if reply is some(answer) and not later.is_person(later.game().turn) { _ = later.play(answer) }
  later.undo()
  later == race
}
