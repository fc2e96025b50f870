// The race that's on the screen, and what people can do to it.
import ./game { Move }
import ./race { Race, Setup }

pub var race = Race(Setup {})

pub live game = @race.game
pub live choices = @game.moves()

pub fn play(move: Move) { _ = @race.play(move) }
