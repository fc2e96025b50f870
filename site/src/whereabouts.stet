// Where each numbered guest is, and the ways in which one can get somewhere else.
import ./building { Car, Crew, cars, lobby, owner, roof }
import ./cabin { Guest }
import ./game { Game, Move }

// The queue is in the lobby, and the terrace is on the roof.
pub type Place = queue | riding(Car) | terrace

pub fn place_of(game: Game, guest: Guest) -> Place {
  // A guest has one seat in the car that this names, and none in any other.
  claim every car: Car {
    game.cabins[car].seats_of(guest) == Int(result == :riding(car))
  }

  claim (result == :queue) == (guest.number >= game.guests_boarded(guest.crew))

  if guest.number >= game.guests_boarded(guest.crew) { return :queue }
  if game.car_with(guest) is some(car) { :riding(car) } else { :terrace }
}

// No move loses a guest, swaps one for another or brings one back.
pub proof fn no_guest_jumps(game: Game, move: Move, guest: Guest) {
  require game.allows(move)

  claim match (place_of(game, guest), place_of(game.after(move), guest)) {
    (:queue, :queue) | (:terrace, :terrace) => true
    (:queue, :riding(car)) => game.after(move).floor(car) == lobby and owner(car) == guest.crew
    (:riding(from), :riding(to)) =>
      from == to or (move == :transfer(from, to) and guest.crew == game.turn)
    (:riding(car), :terrace) => game.after(move).floor(car) == roof
    else => false
  }

  spec next = game.after(move)
  match move {
    :drive(cable, _) => {
      // A guest gets into a car only in the lobby, from the front of the queue.
      prove every car: Car {
        next.cabins[car].seats_of(guest) <= game.cabins[car].seats_of(guest)
          or (next.floor(car) == lobby
            and owner(car) == guest.crew
            and guest.number == game.guests_boarded(guest.crew))
      }

      // They get out only at the roof.
      prove every car: Car {
        next.cabins[car].seats_of(guest) >= game.cabins[car].seats_of(guest)
          or next.floor(car) == roof
      }

      // Nobody goes back to the queue, and whoever leaves it has a seat.
      prove next.guests_boarded(guest.crew) >= game.guests_boarded(guest.crew)
      prove if game.guests_boarded(guest.crew) <= guest.number < next.guests_boarded(guest.crew) {
        next.cabins[game.rigging.car_on(cable, guest.crew)].seats_of(guest) == 1
      }
    }
    :transfer(from, to) => {
      prove next.guests_boarded(guest.crew) == game.guests_boarded(guest.crew)
      prove place_of(next, guest)
        == if game.cabins[from].next_out(game.turn) == guest {
          :riding(to)
        } else {
          place_of(game, guest)
        }
    }
    :reconnect(_, _) => prove place_of(next, guest) == place_of(game, guest)
  }
}

// A crew's score is the number of its guests who stand on the roof.
pub proof fn terrace_shows_the_score(game: Game, crew: Crew) {
  spec boarded = game.guests_boarded(crew)
  claim on_terrace(game, crew, boarded) == game.score(crew)

  first_guests_are_all_found(game, crew, boarded)
  prove every car: Car {
    seated(game, car, crew, boarded) == game.cabins[car].count(crew)
  } by {
    riders_have_boarded(game, car)
  }
}

// How many of a crew's first `count` guests are on the roof.
spec fn on_terrace(game: Game, crew: Crew, count: Int) -> Int {
  if not 0 < count <= game.guests_boarded(crew) { return 0 }
  on_terrace(game, crew, count - 1)
    + Int(place_of(game, Guest { crew, number: count - 1 }) == :terrace)
}

proof fn first_guests_are_all_found(game: Game, crew: Crew, count: Int) {
  require 0 <= count <= game.guests_boarded(crew)

  claim on_terrace(game, crew, count) + cars.sum(car => seated(game, car, crew, count)) == count

  if count == 0 {
    prove every car: Car { seated(game, car, crew, 0) == 0 }
  } else {
    first_guests_are_all_found(game, crew, count - 1)
    spec place = place_of(game, Guest { crew, number: count - 1 })
    prove every car: Car {
      seated(game, car, crew, count)
        == seated(game, car, crew, count - 1) + Int(place == :riding(car))
    }
  }
}

// How many of a crew's first `count` guests are in this car.
spec fn seated(game: Game, car: Car, crew: Crew, count: Int) -> Int {
  Int(game.cabins[car].left is some(left) and left.crew == crew and left.number < count)
    + Int(game.cabins[car].right is some(right) and right.crew == crew and right.number < count)
}

proof fn riders_have_boarded(game: Game, car: Car) {
  claim if game.cabins[car].left is some(guest) {
    0 <= guest.number < game.guests_boarded(guest.crew)
  }

  claim if game.cabins[car].right is some(guest) {
    0 <= guest.number < game.guests_boarded(guest.crew)
  }
}
