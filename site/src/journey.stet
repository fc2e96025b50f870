// Plans a guest's way to the roof, by playing the game forward and following that guest.
import ./building { Car, Crew, Floor, cars, lobby, roof }
import ./cabin { Guest }
import ./game { Game }
import ./hotel { Hotel }
import ./itinerary {
  Spot, are_sound, end_of, gets_to_the_roof, is_followed, is_played, leads_to,
  riders_get_out_at_the_roof, spot_of, step,
}
import ./opponent { Skill }
import ./repetition { ends_in_draw }
import ./rigging { Cable }
import ./search
import ./whereabouts { no_guest_jumps, place_of }

const turns_ahead = 14

// A careful rival watches both crews' guests, and a hasty one minds only its own.
type Manner = careful | hasty

pub type Leg =
  | ride(car: Car, from: Floor, to: Floor, driver: Crew)
  | cross(from: Car, to: Car, floor: Floor)
  | rehang(car: Car, cable: Cable)

pub data Journey { guest: Guest, legs: List<Leg> }

// A leg is borrowed if the guest climbs on a turn that the other crew has paid for.
pub fn Journey.borrows(self, leg: Leg) -> Bool {
  leg is :ride(_, from, to, driver) and to > from and driver != @guest.crew
}

// How far the other crew lifts the guest, less how far it lowers them.
fn Journey.floors_borrowed(self) -> Int {
  claim result <= 0 or any leg in @legs { @borrows(leg) }

  @legs.sum(leg => if leg is :ride(_, from, to, driver) and driver != @guest.crew {
    to - from
  } else {
    0
  })
}

// A journey that a crew sees for one of its guests, if any gets to the roof soon enough. It tries
// a careful rival and then a hasty one, and prefers a journey that borrows the rival's moves.
// `positions` is the game so far, and `skill` is how the crew itself plays.
pub fn plan(positions: [Game], crew: Crew, skill: Skill, seed: Int) -> Journey? {
  spec seen = completed_journeys(forecast(positions, crew, skill, :careful, seed), crew)
    + completed_journeys(forecast(positions, crew, skill, :hasty, seed), crew)

  claim never panics except ["deep recursion"]

  // It gives one of the journeys that it has seen, if there are any.
  claim if result is some(journey) {
    seen.has(journey) and journey.guest.crew == crew
  } else {
    seen.is_empty()
  }

  // It runs without a gap from where its guest is now to the roof, and crosses only by a bridge.
  claim if result is some(journey) {
    positions.last() is some(now) and gets_to_the_roof(now, journey)
  }

  // If the rival's moves help any of them, then they help this one.
  claim if seen.any(journey => journey.floors_borrowed() > 0) {
    result is some(journey) and journey.floors_borrowed() > 0
  }

  var journeys = List<Journey>()
  for manner in Manner.all {
    journeys.append(completed_journeys(forecast(positions, crew, skill, manner, seed), crew))
    if journeys.first_where(journey => journey.floors_borrowed() > 0) is some(found) {
      return found
    }
  }

  journeys.first()
}

// The game's last position, and those that would follow it.
fn forecast(positions: [Game], crew: Crew, skill: Skill, manner: Manner, seed: Int) -> List<Game> {
  // It starts from the game as it stands, and counts on no move that the rules forbid.
  claim result.first() == positions.last()
  claim is_played(result)

  var line: List<Game> = positions
  for turn in 0..turns_ahead {
    invariant every index in max(positions.size, 1)..line.size {
      leads_to(line[index - 1], line[index])
    }

    if ends_in_draw(line) { break }

    // The manager's search is too slow to repeat on every turn, so it's kept for the first reply.
    own_skill = if skill == :manager and turn >= 2 { Skill.concierge } else { skill }
    game = line.last() else break
    move = match manner {
      _ if game.turn == crew => opponent.choose(game, own_skill, line, seed)
      :careful => opponent.choose(game, :concierge, line, seed)
      :hasty => game.moves().max_by(move => search.prospects(game.after(move), game.turn))
    }

    line.push(game.after(move else break))
  }

  line[max(positions.size - 1, 0)..]
}

// The journeys of a crew's guests that end on the roof during this line of play, earliest first.
fn completed_journeys(line: [Game], crew: Crew) -> List<Journey> {
  proved require is_played(line)
  claim are_sound(line, crew, result)

  var journeys = List<Journey>()
  for turn in 1..line.size {
    for car in cars {
      if line[turn].floor(car) != roof { continue }
      for guest in line[turn - 1].cabins[car].guests() {
        proof riders_get_out_at_the_roof(line[turn - 1], line[turn], car, guest)
        if guest.crew == crew { journeys.push(follow(guest, line[..turn + 1])) }
      }
    }
  }

  journeys
}

fn follow(guest: Guest, line: [Game]) -> Journey {
  proved require is_played(line) and line.size > 1
  proved require place_of(line[line.size - 2], guest) is :riding(_)
  proved require place_of(line[line.size - 1], guest) == :terrace
  claim result.guest == guest and gets_to_the_roof(line[0], result)

  var legs = List<Leg>()
  for turn in 1..line.size {
    invariant is_followed(line[0], line[turn - 1], guest, legs)

    if leg_between(line[turn - 1], line[turn], guest) is some(leg) { extend(edit legs, leg) }
  }

  Journey { guest, legs }
}

fn leg_between(before: Game, after: Game, guest: Guest) -> Leg? {
  proved require leads_to(before, after)
  claim after.hotel == before.hotel
  claim match (place_of(before, guest), place_of(after, guest)) {
    (:riding(_), :riding(_)) => if result is some(leg) {
      step(before.hotel, spot_of(before, guest), leg) == spot_of(after, guest)
    } else {
      spot_of(before, guest) == spot_of(after, guest)
    }
    (:riding(car), :terrace) => result is some(leg)
      and step(before.hotel, spot_of(before, guest), leg) == Spot { car, floor: roof }
    (:queue, :riding(car)) => result is none and after.floor(car) == lobby
    (:queue, :queue) | (:terrace, :terrace) => result is none
    else => false
  }

  proof if after.last_move is some(move) { no_guest_jumps(before, move, guest) }
  car = try before.car_with(guest)
  (floor, cable) = (before.floor(car), after.rigging.cable_of(car))
  if after.floor(car) != floor { return :ride(car, floor, after.floor(car), before.turn) }
  if cable != before.rigging.cable_of(car) { return :rehang(car, cable) }
  next_car = try after.car_with(guest)
  if next_car == car { none } else { :cross(car, next_car, floor) }
}

// Several drives by one crew in one direction make a single leg.
fn extend(edit legs: List<Leg>, leg: Leg) {
  claim every hotel: Hotel, start: Spot {
    if end_of(hotel, start, old legs) is some(spot) and step(hotel, spot, leg) is some(end) {
      end_of(hotel, start, legs) == end
    }
  }

  if leg is :ride(car, middle, to, driver)
      and legs.last() is some(:ride(_, from, _, last_driver))
      and driver == last_driver
      and (middle > from) == (to > middle) {
    legs[legs.size - 1] = :ride(car, from, to, driver)
  } else {
    legs.push(leg)
  }
}
