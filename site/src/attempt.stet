// One try at a lesson, from when it's opened or tried again. It's too short for a draw to matter.
import ./awards { Award }
import ./forcing { best_defense, can_force, forces_win, winning_move }
import ./game { Game, Move }
import ./history { History }
import ./lesson { Lesson }

pub type Verdict = solved | slipped

// `is_helped` says whether Hint or Undo has been used.
pub type Attempt {
  pub readonly lesson: Lesson,
  pub readonly history: History,
  pub readonly is_helped: Bool = false,
}
  claim @history.positions[0] == @lesson.start()
  // Gold never makes more moves than the lesson gives it.
  claim golds_moves(@history) <= @lesson.length

fn golds_moves(history: History) -> Int { history.earlier().count(before => before.turn == :gold) }

pub fn Attempt.new(lesson: Lesson) -> Attempt {
  claim result.lesson == lesson and result.history.moves.is_empty() and not result.is_helped

  Attempt { lesson, history: History(lesson.start()) }
}

pub fn Attempt.game(self) -> read Game { @history.game() }

pub fn Attempt.moves_left(self) -> Int { @lesson.length - golds_moves(@history) }

// A slip isn't called until Jade has shown why.
pub fn Attempt.verdict(self) -> Verdict? {
  if @game().winner() is some(winner) {
    return if winner == :gold { :solved } else { :slipped }
  }

  if @game().turn == :gold and not forces_win(@game(), @moves_left()) { :slipped } else { none }
}

pub fn Attempt.moves(self) -> List<Move> {
  claim every move: Move {
    result.has(move) == (@verdict() is none and @game().allows(move))
  }

  if @verdict() is none { @game().moves() } else { [] }
}

pub fn Attempt.reply(self) -> Move? {
  if @game().turn == :gold or @game().winner() is not none { return none }
  best_defense(@game(), @moves_left())
}

// Returns false, and changes nothing, if the move isn't on offer.
pub fn Attempt.play(edit self, move: Move) -> Bool {
  claim result == ((old self).verdict() is none and (old self).game().allows(move))
  claim if result { @game() == (old self).game().after(move) } else { identical(self, old self) }
  claim if result {
    @moves_left() == (old self).moves_left() - Int((old self).game().turn == :gold)
  }

  claim @lesson == old @lesson and @is_helped == old @is_helped

  if not @moves().has(move) { return false }
  @history.add(move)
  true
}

// A move that keeps the win. Asking for one costs the star.
pub fn Attempt.take_hint(edit self) -> Move? {
  claim (result is not none) == (@game().turn == :gold and @verdict() is none)
  claim if result is some(move) {
    @game().allows(move) and can_force(@game().after(move), @moves_left() - 1)
  }

  claim identical(self, Attempt { ..old self, is_helped: old @is_helped or result is not none })

  if @game().turn == :jade or @verdict() is not none { return none }
  @is_helped = true
  winning_move(@game(), @moves_left())
}

// Takes back Gold's last move and Jade's reply to it, which costs the star.
pub fn Attempt.undo(edit self) {
  claim @lesson == old @lesson
  claim if (old @history).moves.is_empty() {
    identical(self, old self)
  } else {
    @is_helped
      and @game().turn == :gold
      and (old @history).moves.starts_with(@history.moves)
      and (old @history).positions.starts_with(@history.positions)
      and @moves_left() == (old self).moves_left() + 1
  }

  index = @history.earlier().find_last_where(before => before.turn == :gold) else return
  prove @history.earlier()[index..].count(before => before.turn == :gold) == 1
  @history.take_back(index)
  prove @history.earlier() == (old @history).earlier()[..index]
  @is_helped = true
}

pub fn Attempt.award(self) -> Award? {
  claim (result is not none) == (@game().winner() == :gold)
  claim (result == :star) == (@game().winner() == :gold and not @is_helped)

  if @game().winner() != :gold { return none }
  if @is_helped { :tick } else { :star }
}

// Once Jade has replied, a move has been called a slip exactly if it gave up the win.
pub fn calls_just_the_slips(attempt: Attempt, move: Move) -> Bool {
  claim result

  var later = copy attempt
  if attempt.game().turn == :jade or not later.play(move) { return true }
  if later.reply() is some(reply) and not later.play(reply) { return false }
  (later.verdict() == :slipped)
    == not forces_win(attempt.game().after(move), attempt.moves_left() - 1)
}
