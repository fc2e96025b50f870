// A short way to write a move. B4 drives B to floor 4, BL to the lobby and BR to the roof. F>A is a
// transfer, and A=B is a reconnection.
import ./game { Game, Move }
import ./words

pub fn code_of(game: Game, move: Move) -> Text {
  match move {
    :drive(cable, notches) => words.letter(game.rigging.car_on(cable, game.turn))
      + words.floor_mark(game.rigging.stop(cable, notches, game.turn))
    :transfer(from, to) => "{words.letter(from)}>{words.letter(to)}"
    :reconnect(first, second) => "{words.letter(first)}={words.letter(second)}"
  }
}

pub fn move_from(game: Game, code: Str) -> Move {
  game.moves().first_where(move => code_of(game, move) == code) else panic("{code} isn't allowed")
}
