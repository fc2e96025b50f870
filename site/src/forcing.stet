// Whether Gold can force a win. Unlike the opponent's search, this rates nothing and is exact.
import ./game { Game, Move }

// Whether Gold can win within this many moves of its own, whatever Jade does. Jade can't pass, so
// it may have to hand over the game even when Gold has none left.
pub spec fn can_force(game: Game, moves_left: Int) -> Bool {
  decreases (max(moves_left, 0), Int(game.turn == :jade))

  match (game.winner(), game.turn) {
    (some(winner), _) => winner == :gold
    (none, :gold) => moves_left > 0 and any move: Move {
      game.allows(move) and can_force(game.after(move), moves_left - 1)
    }
    (none, :jade) => every move: Move {
      not game.allows(move) or can_force(game.after(move), moves_left)
    }
  }
}

pub fn forces_win(game: Game, moves_left: Int) -> Bool {
  claim result == can_force(game, moves_left)

  if game.winner() is some(winner) { return winner == :gold }
  moves = game.moves()
  if game.turn == :jade {
    for index, move in moves {
      invariant every tried in moves[..index] { can_force(game.after(tried), moves_left) }

      if not forces_win(game.after(move), moves_left) { return false }
    }

    return true
  }

  if moves_left <= 0 { return false }
  for index, move in moves {
    invariant every tried in moves[..index] { not can_force(game.after(tried), moves_left - 1) }

    if forces_win(game.after(move), moves_left - 1) { return true }
  }

  false
}

// Gold's first move that keeps the win.
pub fn winning_move(game: Game, moves_left: Int) -> Move? {
  require game.turn == :gold and game.winner() is none and moves_left > 0
  claim (result is not none) == can_force(game, moves_left)
  claim if result is some(move) {
    game.allows(move) and can_force(game.after(move), moves_left - 1)
  }

  game.moves().first_where(move => forces_win(game.after(move), moves_left - 1))
}

// Jade's reply. Of equal ones, it takes the first.
pub fn best_defense(game: Game, moves_left: Int) -> Move {
  require game.turn == :jade and game.winner() is none and moves_left >= 0
  claim game.allows(result)

  // It wins at once if it can.
  claim every other: Move {
    if game.allows(other) and game.after(other).winner() == :jade {
      game.after(result).winner() == :jade
    }
  }

  // It stops the win from coming in time if it can, and otherwise puts it off as long as it can.
  claim every count in 0..=moves_left {
    can_force(game.after(result), count) == can_force(game, count)
  }

  replies = game.moves()
  if replies.first_where(move => game.after(move).winner() == :jade) is some(win) { return win }
  for delay in reverse 0..=moves_left {
    invariant every count in delay + 1..=moves_left { can_force(game, count) }

    if replies.first_where(move => not forces_win(game.after(move), delay)) is some(reply) {
      prove every count in 0..=delay { not can_force(game.after(reply), count) } by {
        more_moves_do_no_harm(game.after(reply), count, delay)
      }

      return reply
    }

    prove every move: Move { not replies.has(move) or can_force(game.after(move), delay) }
  }

  // Every reply hands Gold the game, and Jade can't pass.
  replies[0]
}

proof fn more_moves_do_no_harm(game: Game, fewer: Int, more: Int) {
  require fewer <= more
  decreases (max(fewer, 0), Int(game.turn == :jade))
  claim if can_force(game, fewer) { can_force(game, more) }

  if game.turn == :jade {
    prove every move: Move {
      if game.allows(move) and can_force(game.after(move), fewer) {
        can_force(game.after(move), more)
      }
    } by {
      more_moves_do_no_harm(game.after(move), fewer, more)
    }
  } else if fewer > 0 {
    prove every move: Move {
      if game.allows(move) and can_force(game.after(move), fewer - 1) {
        can_force(game.after(move), more - 1)
      }
    } by {
      more_moves_do_no_harm(game.after(move), fewer - 1, more - 1)
    }
  }
}
