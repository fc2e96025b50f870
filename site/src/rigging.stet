// The cars and the cables that they hang from. Only this file can move a car or a cable's end.
import json { Json }
import ./building { Car, Crew, Floor, lobby, owner, roof }

// A car hangs from one strand of its cable, or in a loop of two. A loop takes up two floors of
// cable for each floor that the car sinks, so its partner moves twice as far.
pub table Cable | title: Str | gold_strands: Int | jade_strands: Int {
  pearl         | "Pearl"    | 1                 | 1
  rose          | "Rose"     | 1                 | 2
  iris          | "Iris"     | 2                 | 1
}

pub Cable is Json

pub fn Cable.strands(self, crew: Crew) -> Int {
  if crew == :gold { @gold_strands } else { @jade_strands }
}

// How many floors a crew's car climbs when the winch turns by one notch. Winding forward lifts
// Gold's car and lowers Jade's.
pub fn Cable.climb_per_notch(self, crew: Crew) -> Int {
  if crew == :gold { @jade_strands } else { -@gold_strands }
}

// The length of cable, in floors, that hangs below the roof when its cars are at these floors.
pub fn Cable.length_at(self, gold_floor: Floor, jade_floor: Floor) -> Int {
  @gold_strands * (roof - gold_floor) + @jade_strands * (roof - jade_floor)
}

pub const longest_drive = 2

pub type Notches = Int where -longest_drive <= it <= longest_drive and it != 0

pub const every_drive: [Notches; 4] = [2, 1, -1, -2]

// The two cars on a cable.
pub data Pair { gold: Car, jade: Car }

pub type Rigging {
  pub readonly floors: [Floor; 6],
  pub readonly pairs: [Pair; 3],
  pub readonly lengths: [Int; 3],
}
  // Every cable has its exact length under its pulley ratio.
  claim every cable: Cable {
    pair = @pairs[Int(cable)]
    cable.length_at(@floors[pair.gold], @floors[pair.jade]) == @lengths[Int(cable)]
  }
  // Every cable joins a car of each crew, and no car is on two cables.
  claim every pair in @pairs { owner(pair.gold) == :gold and owner(pair.jade) == :jade }
  claim every i in 0..3 {
    every j in 0..i {
      @pairs[i].gold != @pairs[j].gold and @pairs[i].jade != @pairs[j].jade
    }
  }

// Hangs the cars at these floors, and cuts each cable to fit. The wings mirror each other: from
// the outside in, each has its car on the even cable, then its fast car, and then its slow one.
pub fn Rigging.new(floors: [Floor; 6]) -> Rigging {
  claim result.floors == floors

  Rigging {
    floors,
    pairs: [Pair { gold: 0, jade: 5 }, Pair { gold: 1, jade: 3 }, Pair { gold: 2, jade: 4 }],
    lengths: [
      Cable.pearl.length_at(floors[0], floors[5]),
      Cable.rose.length_at(floors[1], floors[3]),
      Cable.iris.length_at(floors[2], floors[4]),
    ],
  }
}

pub fn Rigging.car_on(self, cable: Cable, crew: Crew) -> Car {
  if crew == :gold { @pairs[Int(cable)].gold } else { @pairs[Int(cable)].jade }
}

pub fn Rigging.cable_of(self, car: Car) -> Cable {
  claim @car_on(result, owner(car)) == car

  crew = owner(car)
  if @car_on(:pearl, crew) == car { return :pearl }
  if @car_on(:rose, crew) == car { :rose } else { :iris }
}

pub fn Rigging.counterweight(self, car: Car) -> Car {
  claim owner(result) != owner(car) and @cable_of(result) == @cable_of(car)

  @car_on(@cable_of(car), owner(car).rival())
}

// Where a crew's car would stop after this drive. That may be outside the shaft.
pub fn Rigging.stop(self, cable: Cable, notches: Notches, crew: Crew) -> Int {
  @floors[@car_on(cable, crew)] + notches * cable.climb_per_notch(crew)
}

pub fn Rigging.can_drive(self, cable: Cable, notches: Notches) -> Bool {
  lobby <= @stop(cable, notches, :gold) <= roof and lobby <= @stop(cable, notches, :jade) <= roof
}

pub fn Rigging.drive(edit self, cable: Cable, notches: Notches) {
  proved require @can_drive(cable, notches)

  // Both stops are proved to be Floors, so no check at run time is what keeps a car in its shaft.
  claim never panics
  claim @lengths == old @lengths and @pairs == old @pairs
  claim every crew: Crew {
    @floors[@car_on(cable, crew)] == (old self).stop(cable, notches, crew)
  }

  claim every car: Car {
    @cable_of(car) == cable or @floors[car] == (old @floors)[car]
  }

  pair = @pairs[Int(cable)]
  (gold_stop, jade_stop) = (@stop(cable, notches, :gold), @stop(cable, notches, :jade))
  @floors[pair.gold] = gold_stop
  @floors[pair.jade] = jade_stop
}

// Two level cars can trade cables without either cable changing its length. They have to be in one
// wing, or a cable would end up with both of its ends in the same crew.
pub fn Rigging.can_reconnect(self, first: Car, second: Car) -> Bool {
  first != second and owner(first) == owner(second) and @floors[first] == @floors[second]
}

pub fn Rigging.reconnect(edit self, first: Car, second: Car) {
  proved require @can_reconnect(first, second)
  claim @lengths == old @lengths and @floors == old @floors
  claim @cable_of(first) == (old self).cable_of(second)
  claim @cable_of(second) == (old self).cable_of(first)
  claim every car: Car {
    car == first or car == second or @cable_of(car) == (old self).cable_of(car)
  }

  (first_cable, second_cable) = (Int(@cable_of(first)), Int(@cable_of(second)))
  if owner(first) == :gold {
    @pairs[first_cable].gold = second
    @pairs[second_cable].gold = first
  } else {
    @pairs[first_cable].jade = second
    @pairs[second_cable].jade = first
  }
}
