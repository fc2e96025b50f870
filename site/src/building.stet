// The fixed facts of a glass hotel: its two crews, six shafts and nine levels.
import json { Json }

pub const lobby = 0
pub const roof = 8
pub const shaft_count = 6

// A car's place is always a Floor, which is what keeps it inside its shaft.
pub type Floor = Int where lobby <= it <= roof

// Each shaft has one car, so a Car is the number of its shaft, counted from the west.
pub type Car = Int where 0 <= it < shaft_count

pub const cars: [Car; 6] = [0, 1, 2, 3, 4, 5]

pub table Crew | title: Str {
  gold         | "Gold"
  jade         | "Jade"
}

pub Crew is Json

pub fn Crew.rival(self) -> Crew {
  if self == :gold { :jade } else { :gold }
}

// Gold has the three cars of the west wing, and Jade has the three of the east.
pub fn owner(car: Car) -> Crew {
  if car < 3 { :gold } else { :jade }
}
