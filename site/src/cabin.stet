// The inside of a car, which has room for two guests.
import ./building { Crew }

// Each crew's guests are numbered from 0, in the order that they leave the lobby.
pub data Guest { crew: Crew, number: Int }

pub data Cabin { left: Guest? = none, right: Guest? = none }

fn is_of(crew: Crew, seat: Guest?) -> Bool { seat is some(guest) and guest.crew == crew }

pub fn Cabin.count(self, crew: Crew) -> Int {
  (if is_of(crew, @left) { 1 } else { 0 }) + (if is_of(crew, @right) { 1 } else { 0 })
}

pub spec fn Cabin.seats_of(self, guest: Guest) -> Int {
  (if @left == guest { 1 } else { 0 }) + (if @right == guest { 1 } else { 0 })
}

pub fn Cabin.guests(self) -> List<Guest> { [@left, @right].filter_map(seat => seat) }

pub fn Cabin.is_empty(self) -> Bool { @left is none and @right is none }

pub fn Cabin.is_full(self) -> Bool { @left is not none and @right is not none }

pub fn Cabin.let_in(edit self, guest: Guest) {
  proved require not @is_full()
  claim every crew: Crew {
    @count(crew) == (old self).count(crew) + Int(crew == guest.crew)
  }

  claim every other: Guest {
    @seats_of(other) == (old self).seats_of(other) + Int(other == guest)
  }

  if @left is none { @left = guest } else { @right = guest }
}

// The guest who steps out when this crew makes a transfer.
pub fn Cabin.next_out(self, crew: Crew) -> Guest? {
  if is_of(crew, @right) { return @right }
  if is_of(crew, @left) { @left } else { none }
}

pub fn Cabin.let_out(edit self, crew: Crew) -> Guest {
  proved require @count(crew) > 0
  claim result == (old self).next_out(crew) and result.crew == crew
  claim every other: Crew {
    @count(other) == (old self).count(other) - Int(other == crew)
  }

  claim every other: Guest {
    @seats_of(other) == (old self).seats_of(other) - Int(other == result)
  }

  seat = if is_of(crew, @right) { @right.take() } else { @left.take() }
  seat else panic("the crew has no guest in this car")
}
