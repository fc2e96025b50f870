// What the page says about the game.
import ./building { Car, lobby, roof }
import ./rigging { Cable }

const letters = ["A", "B", "C", "D", "E", "F"]

pub fn letter(car: Car) -> Text { letters[car] }

// A floor as an elevator's button would show it.
pub fn floor_mark(floor: Int) -> Text {
  if floor == lobby { "L" } else if floor == roof { "R" } else { "{floor}" }
}

// How far Gold's car moves against how far Jade's does.
pub fn ratio(cable: Cable) -> Text { "{cable.jade_strands}:{cable.gold_strands}" }
