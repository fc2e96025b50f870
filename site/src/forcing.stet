// Whether Gold can force a win. Unlike the opponent's search, this rates nothing and is exact.
import ./game { Game, Move }

// Whether Gold wins within this many moves of its own, whatever Jade does. Jade can't pass, so it
// may have to hand over the game even when Gold has none left.
pub fn forces_win(game: Game, moves_left: Int) -> Bool {
  if game.winner() is some(winner) { return winner == :gold }
  if game.turn == :jade {
    return game.moves().all(move => forces_win(game.after(move), moves_left))
  }

  moves_left > 0 and game.moves().any(move => forces_win(game.after(move), moves_left - 1))
}

// Gold's first move that keeps the win.
pub fn winning_move(game: Game, moves_left: Int) -> Move? {
  require game.turn == :gold and moves_left > 0

  game.moves().first_where(move => forces_win(game.after(move), moves_left - 1))
}

// Jade's reply. It wins if it can, or else stops Gold from winning in time, or else puts that off
// for as long as it can. Of equal replies, it takes the first.
pub fn best_defense(game: Game, moves_left: Int) -> Move? {
  require game.turn == :jade and moves_left >= 0

  replies = game.moves()
  if replies.first_where(move => game.after(move).winner() == :jade) is some(win) { return win }
  for delay in reverse 0..=moves_left {
    if replies.first_where(move => not forces_win(game.after(move), delay)) is some(reply) {
      return reply
    }
  }

  replies.first()
}
