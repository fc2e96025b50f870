// The race that's on the screen, and what people can do to it.
import ./game { Move }
import ./pose
import ./race { Race, Setup }
import ./stage

pub var race = Race(Setup {})

pub live game = @race.game

// The moves that are on offer to whoever is at the screen.
pub live choices: List<Move> = if stage.is_moving { [] } else { @game.moves() }

pub fn play(move: Move) {
  if @choices.has(move) { make(move) }
}

fn make(move: Move) {
  before = copy @game
  if @race.play(move) { stage.show(pose.keyframes(before, move)) }
}
