// What it means for a journey to be one that a guest could make. This is for journey.stet's claims,
// and none of it is built into the page.
import ./building { Car, Crew, Floor, lobby, roof }
import ./cabin { Guest }
import ./game { Game }
import ./hotel { Hotel }
import ./journey { Journey, Leg }
import ./whereabouts { no_guest_jumps, place_of }

// Whether each position comes from the one before it, by an allowed move.
pub spec fn is_played(line: [Game]) -> Bool {
  every turn in 1..line.size { leads_to(line[turn - 1], line[turn]) }
}

pub spec fn leads_to(before: Game, after: Game) -> Bool {
  after.last_move is some(move) and before.allows(move) and before.after(move) == after
}

pub spec fn are_sound(line: [Game], crew: Crew, journeys: [Journey]) -> Bool {
  every journey in journeys {
    journey.guest.crew == crew and line.size > 0 and gets_to_the_roof(line[0], journey)
  }
}

// Where a guest is on their way. One in the queue has no car yet, and may board any.
pub data Spot { car: Car?, floor: Floor }

pub spec fn spot_of(game: Game, guest: Guest) -> Spot {
  car = game.car_with(guest) else return Spot { car: none, floor: lobby }
  Spot { car, floor: game.floor(car) }
}

pub spec fn gets_to_the_roof(game: Game, journey: Journey) -> Bool {
  place_of(game, journey.guest) != :terrace
    and end_of(game.hotel, spot_of(game, journey.guest), journey.legs) is some(end)
    and end.floor == roof
}

// Whether these legs take a guest from their place in one game to their place in a later one.
pub spec fn is_followed(first: Game, last: Game, guest: Guest, legs: [Leg]) -> Bool {
  end = end_of(first.hotel, spot_of(first, guest), legs) else return false
  first.hotel == last.hotel and match place_of(last, guest) {
    :queue => place_of(first, guest) == :queue and end == Spot { car: none, floor: lobby }
    :riding(car) => place_of(first, guest) != :terrace
      and end.floor == last.floor(car)
      and (end.car is none or end.car == car)
    :terrace => place_of(first, guest) == :terrace or end.floor == roof
  }
}

// Where these legs end, or none if they have a gap.
pub spec fn end_of(hotel: Hotel, start: Spot, legs: [Leg]) -> Spot? {
  last = legs.last() else return start
  step(hotel, try end_of(hotel, start, legs[..legs.size - 1]), last)
}

pub spec fn step(hotel: Hotel, spot: Spot, leg: Leg) -> Spot? {
  (from, to) = match leg {
    :ride(car, start, end, _) => ((car, start), (car, end))
    :cross(left, entered, floor) => ((left, floor), (entered, floor))
    :rehang(car, _) => ((car, spot.floor), (car, spot.floor))
  }

  if from != (spot.car else from.0, spot.floor) { return none }
  if from.0 != to.0 and not hotel.has_bridge(spot.floor, from.0, to.0) { return none }
  Spot { car: to.0, floor: to.1 }
}

pub proof fn riders_get_out_at_the_roof(before: Game, after: Game, car: Car, guest: Guest) {
  require leads_to(before, after) and after.floor(car) == roof
  require before.cabins[car].seats_of(guest) > 0

  claim place_of(before, guest) == :riding(car) and place_of(after, guest) == :terrace

  if after.last_move is some(move) { no_guest_jumps(before, move, guest) }
}
