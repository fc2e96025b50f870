// The past of a race or of a lesson: each position that it has been in, and the moves between them.
import ./building { Crew }
import ./game { Game, Move }

// A move, and the position that it was made in.
pub data Turn { before: Game, move: Move }

// The last of the `positions` is the one that's being played now.
pub type History { pub readonly positions: List<Game>, pub readonly moves: List<Move> = [] }
  // It's the true story of the game: each move was allowed, and leads to the next position.
  claim @positions.size == @moves.size + 1
  claim every index, move in @moves {
    @positions[index].allows(move) and @positions[index].after(move) == @positions[index + 1]
  }

pub fn History.new(start: Game) -> History {
  claim result.positions == [start]

  History { positions: [start] }
}

pub fn History.game(self) -> read Game {
  claim @positions.last() == result

  @positions[@moves.size]
}

// The positions that the moves were made in.
pub fn History.earlier(self) -> [Game] {
  claim result + [@game()] == @positions

  @positions[..@moves.size]
}

pub fn History.turn(self, index: Int) -> Turn? {
  move = try @moves.get(index)
  Turn { before: @positions[index], move }
}

pub fn History.last_turn(self) -> Turn? { @turn(@moves.size - 1) }

pub fn History.moves_by(self, crews: [Crew]) -> List<Move> {
  var found = List<Move>()
  for index, move in @moves {
    if crews.has(@positions[index].turn) { found.push(move) }
  }

  found
}

pub fn History.add(edit self, move: Move) {
  proved require @game().allows(move)
  claim @moves == old @moves + [move]
  claim @positions == old @positions + [(old self).game().after(move)]

  next = @game().after(move)
  @moves.push(move)
  @positions.push(next)
}

// Takes back the move at this index, and all that follow it.
pub fn History.take_back(edit self, index: Int) {
  proved require 0 <= index < @moves.size
  claim @moves == (old @moves)[..index] and @positions == (old @positions)[..=index]

  @moves.truncate(index)
  @positions.truncate(index + 1)
}
