// Where things are in the picture, in the units of its viewBox.
import ./building { Car, Crew, owner }
import ./rigging { Cable }

pub const width = 780.0
pub const height = 756.0
pub const middle = width / 2.0
pub const ground = 712.0
pub const floor_height = 60.0

pub const car_width = 60.0
pub const car_height = 48.0
pub const shaft_width = 68.0
pub const shaft_spacing = 88.0

// From the middle of the picture to the middle of the nearest shaft.
const atrium_reach = 140.0

// The beam that spans the shafts, above the roof.
pub const beam = 164.0

pub data Point { x: F64, y: F64 }

pub fn mix(from: F64, to: F64, share: F64) -> F64 { from + (to - from) * share }

pub fn Point.toward(self, target: Point, share: F64) -> Point {
  Point { x: mix(@x, target.x, share), y: mix(@y, target.y, share) }
}

// The height of the surface that people stand on. A moving car can be between floors.
pub fn floor_y(floor: F64) -> F64 { ground - floor * floor_height }

// Which way a crew's wing lies from the middle.
pub fn side(crew: Crew) -> F64 {
  if crew == :gold { -1.0 } else { 1.0 }
}

pub fn shaft_x(car: Car) -> F64 {
  shafts_out = if owner(car) == :gold { 2 - car } else { car - 3 }
  middle + side(owner(car)) * (atrium_reach + shaft_spacing * F64(shafts_out))
}

// The middle of a car that stands at this floor.
pub fn car_center(car: Car, floor: Int) -> Point {
  Point { x: shaft_x(car), y: floor_y(F64(floor)) - car_height / 2.0 }
}

// The height at which a cable runs across the roof, over its winch.
pub fn cable_y(cable: Cable) -> F64 { 22.0 + 46.0 * F64(Int(cable)) }
