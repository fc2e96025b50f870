// The rules of the game: whose turn it is, what they may do, and who has won.
import json { Json }
import ./building { Car, Crew, Floor, cars, lobby, owner, roof }
import ./cabin { Cabin, Guest }
import ./hotel { Hotel, starting_floors }
import ./rigging { Cable, Notches, Rigging, every_drive }

pub const guests_to_win = 3

pub type Move =
  | drive(cable: Cable, notches: Notches)
  | transfer(from: Car, to: Car)
  | reconnect(first: Car, second: Car)

pub Move is Json

// For each crew, how many guests have left the lobby, and how many have reached the roof.
type Tally { boarded: [Int; 2] = [0, 0], arrived: [Int; 2] = [0, 0] }

// One position, with no past. A whole game is a Race.
pub type Game {
  pub readonly hotel: Hotel,
  pub readonly rigging: Rigging,
  pub readonly turn: Crew,
  pub readonly cabins: [Cabin; 6] = [Cabin {}; 6],
  pub readonly last_move: Move? = none,
  held: [Cable?; 2] = [none, none],
  tally: Tally = Tally {},
}
  // Every guest who has left the lobby is in a car or on the roof.
  claim every crew: Crew {
    @tally.boarded[Int(crew)] == @tally.arrived[Int(crew)] + riding(@cabins, crew)
  }
  // No guest is in two seats, or has a seat before they've left the lobby.
  claim every guest: Guest { is_seated_once(@cabins, @tally, guest) }
  // A crew that needs one more guest can bring two at once.
  claim every crew: Crew { 0 <= @tally.arrived[Int(crew)] <= guests_to_win + 1 }
  // Nobody is left in a car at the roof.
  claim every car: Car { @rigging.floors[car] < roof or @cabins[car].is_empty() }
  // No cable is so long or so short that its cars have no room to move.
  claim @rigging.lengths[0] == roof
    and every length in @rigging.lengths { roof <= length <= 2 * roof }

spec fn riding(cabins: [Cabin; 6], crew: Crew) -> Int { cabins.sum(cabin => cabin.count(crew)) }

spec fn is_seated_once(cabins: [Cabin; 6], tally: Tally, guest: Guest) -> Bool {
  has_boarded = 0 <= guest.number < tally.boarded[Int(guest.crew)]
  cabins.sum(cabin => cabin.seats_of(guest)) <= Int(has_boarded)
}

pub fn Game.new(hotel: Hotel, first: Crew) -> Game {
  claim result.hotel == hotel and result.turn == first and result.last_move is none
  claim every crew: Crew {
    result.score(crew) == 0 and every cable: Cable { not result.holds(crew, cable) }
  }

  var game = Game { hotel, rigging: Rigging(starting_floors(hotel)), turn: first }

  // A guest on each end of the even cable gives the crews something to fight over. Without them,
  // whoever went first could win just by running their fast car up and down.
  game.tally.board(edit game.cabins[0], :gold)
  game.tally.board(edit game.cabins[5], :jade)
  for car in cars {
    game.tally.open_doors(edit game.cabins[car], car, game.rigging.floors[car])
  }

  game
}

pub fn Game.floor(self, car: Car) -> Floor { @rigging.floors[car] }

pub fn Game.car_with(self, guest: Guest) -> Car? {
  claim every car: Car {
    @cabins[car].seats_of(guest) == if result == car { 1 } else { 0 }
  }

  cars.first_where(car => @cabins[car].left == guest or @cabins[car].right == guest)
}

// How many of a crew's guests have reached the roof.
pub fn Game.score(self, crew: Crew) -> Int { @tally.arrived[Int(crew)] }

// How many of a crew's guests have left the lobby.
pub fn Game.guests_boarded(self, crew: Crew) -> Int { @tally.boarded[Int(crew)] }

// A crew holds the winch that it drove last, and the other crew can't drive that one. Without this
// rule, every climb could be undone on the next turn.
pub fn Game.holds(self, crew: Crew, cable: Cable) -> Bool { @held[Int(crew)] == cable }

// One car can bring both crews their third guest at once. The crew that drove it wins then.
pub fn Game.winner(self) -> Crew? {
  claim (result is none) == every crew: Crew { @score(crew) < 3 }
  claim if result is some(crew) { @score(crew) >= 3 }

  if @score(@turn.rival()) >= guests_to_win { return @turn.rival() }
  if @score(@turn) >= guests_to_win { @turn } else { none }
}

pub fn Game.allows(self, move: Move) -> Bool {
  if @winner() is not none { return false }
  match move {
    :drive(cable, notches) =>
      not @holds(@turn.rival(), cable) and @rigging.can_drive(cable, notches)
    :transfer(from, to) => @can_transfer(from, to)
    :reconnect(first, second) =>
      first < second and @rigging.can_reconnect(first, second) and @last_move != move
  }
}

fn Game.can_transfer(self, from: Car, to: Car) -> Bool {
  floor = @rigging.floors[from]
  from != to
    and @rigging.floors[to] == floor
    and @cabins[from].count(@turn) > 0
    and not @cabins[to].is_full()
    and @hotel.has_bridge(floor, from, to)
}

pub fn Game.moves(self) -> List<Move> {
  claim every move: Move { result.has(move) == @allows(move) }

  every_move.filter(move => @allows(move))
}

// A link names each move by its place in this list, so a new order would spoil old links.
pub const every_move: List<Move> = list_every_move()

fn list_every_move() -> List<Move> {
  var moves = Cable.all.flat_map(cable => every_drive.map(notches => Move.drive(cable, notches)))
  for first in cars {
    for second in cars {
      if first != second { moves.push(:transfer(first, second)) }
      if first < second and owner(first) == owner(second) { moves.push(:reconnect(first, second)) }
    }
  }

  moves
}

// The game as it stands once this move has been made.
pub fn Game.after(self, move: Move) -> Game {
  require @allows(move)

  // The other claims are about calls that return, and this says that they all do.
  claim never panics

  // No move stretches or shortens a cable.
  claim result.rigging.lengths == @rigging.lengths

  // Every climb sends the car's counterweight down, by as much as the pulley's ratio says.
  claim every car: Car {
    (cable, other) = (@rigging.cable_of(car), @rigging.counterweight(car))
    (result.floor(car) - @floor(car)) * cable.strands(owner(car))
      == (@floor(other) - result.floor(other)) * cable.strands(owner(other))
  }

  // A car gains a guest only in the lobby, or from a car at the same bridge.
  claim every car: Car, crew: Crew {
    if result.cabins[car].count(crew) > @cabins[car].count(crew) {
      (result.floor(car) == lobby and owner(car) == crew)
        or any other: Car { has_crossed(self, result, crew, other, car) }
    }
  }

  // A car loses a guest only at the roof, or to a car at the same bridge.
  claim every car: Car, crew: Crew {
    if result.cabins[car].count(crew) < @cabins[car].count(crew) {
      result.floor(car) == roof or any other: Car { has_crossed(self, result, crew, car, other) }
    }
  }

  // No guest gets in or out, except as this kind of move says.
  claim match move {
    :drive(cable, _) => has_opened_doors(self, result, cable)
    :transfer(from, to) => has_walked_one_guest(self, result, from, to)
    :reconnect(_, _) => result.cabins == @cabins and result.tally == @tally
  }

  // A crew scores for just those of its guests whose car has come to the roof.
  claim every crew: Crew {
    result.score(crew) - @score(crew) == lifted_to_roof(self, result, crew)
  }

  // A car gets a different cable only by trading with a car that's level with it.
  claim every car: Car {
    result.rigging.cable_of(car) == @rigging.cable_of(car) or any other: Car {
      @floor(other) == @floor(car) and @rigging.cable_of(other) == result.rigging.cable_of(car)
    }
  }

  claim result.turn != @turn and result.hotel == @hotel

  var next = self
  match move {
    :drive(cable, notches) => next.drive(cable, notches)
    :transfer(from, to) => next.transfer(from, to)
    :reconnect(first, second) => next.rigging.reconnect(first, second)
  }

  next.last_move = move
  next.turn = @turn.rival()

  // Only the driven pair can have come to the roof with anyone aboard.
  prove every crew: Crew {
    move is :drive(_, _) or lifted_to_roof(self, next, crew) == 0
  }

  prove if move is :drive(cable, _) {
    every crew: Crew {
      lifted_to_roof(self, next, crew)
        == lifted_in(self, next, crew, @rigging.car_on(cable, :gold))
          + lifted_in(self, next, crew, @rigging.car_on(cable, :jade))
    }
  } by {
    if move is :drive(driven, _) {
      only_the_pair_lifts(
        self,
        next,
        @rigging.car_on(driven, :gold),
        @rigging.car_on(driven, :jade),
      )
    }
  }

  next
}

// Whether the crew whose turn it was has walked a guest between two cars that stand at one bridge.
spec fn has_crossed(before: Game, after: Game, crew: Crew, from: Car, to: Car) -> Bool {
  crew == before.turn
    and after.rigging == before.rigging
    and after.cabins[from].count(crew) == before.cabins[from].count(crew) - 1
    and after.cabins[to].count(crew) == before.cabins[to].count(crew) + 1
    and any bridge in before.hotel.bridges() {
      before.floor(from) == bridge.floor
        and bridge.west <= from <= bridge.east
        and before.floor(to) == bridge.floor
        and bridge.west <= to <= bridge.east
    }
}

// Whether the cars at the roof have emptied, and any empty car that this cable has brought to the
// lobby has taken on the next of its crew's guests.
spec fn has_opened_doors(before: Game, after: Game, cable: Cable) -> Bool {
  (every car: Car {
    after.cabins[car]
      == if after.floor(car) == roof {
        Cabin {}
      } else if is_boarding(before, after, car) and before.rigging.cable_of(car) == cable {
        Cabin { left: Guest { crew: owner(car), number: before.guests_boarded(owner(car)) } }
      } else {
        before.cabins[car]
      }
  })
    and every crew: Crew {
      after.guests_boarded(crew) - before.guests_boarded(crew)
        == Int(is_boarding(before, after, before.rigging.car_on(cable, crew)))
    }
}

spec fn is_boarding(before: Game, after: Game, car: Car) -> Bool {
  after.floor(car) == lobby and before.cabins[car].is_empty()
}

// Whether one guest of the crew whose turn it was has changed cars, and everyone else has stayed.
spec fn has_walked_one_guest(before: Game, after: Game, from: Car, to: Car) -> Bool {
  walker = before.cabins[from].next_out(before.turn) else return false
  after.tally == before.tally and walker.crew == before.turn and every car: Car, guest: Guest {
    after.cabins[car].seats_of(guest) - before.cabins[car].seats_of(guest)
      == if guest == walker { Int(car == to) - Int(car == from) } else { 0 }
  }
}

spec fn lifted_to_roof(before: Game, after: Game, crew: Crew) -> Int {
  cars.sum(car => lifted_in(before, after, crew, car))
}

spec fn lifted_in(before: Game, after: Game, crew: Crew, car: Car) -> Int {
  if after.floor(car) == roof { before.cabins[car].count(crew) } else { 0 }
}

proof fn only_the_pair_lifts(before: Game, after: Game, gold: Car, jade: Car) {
  require gold != jade
  require every car: Car {
    car == gold or car == jade or after.floor(car) == before.floor(car)
  }

  claim every crew: Crew {
    lifted_to_roof(before, after, crew)
      == lifted_in(before, after, crew, gold) + lifted_in(before, after, crew, jade)
  }
}

// Until someone has won, the crew whose turn it is has a move.
pub proof fn is_never_stuck(game: Game) {
  claim game.winner() is not none or any cable: Cable {
    game.allows(:drive(cable, 1)) or game.allows(:drive(cable, -1))
  }
}

fn Game.drive(edit self, cable: Cable, notches: Notches) {
  proved require @winner() is none and @rigging.can_drive(cable, notches)
  claim has_opened_doors(old self, self, cable)
  claim every crew: Crew {
    @score(crew) - (old self).score(crew)
      == lifted_in(old self, self, crew, @rigging.car_on(cable, :gold))
        + lifted_in(old self, self, crew, @rigging.car_on(cable, :jade))
  }

  @rigging.drive(cable, notches)
  @held[Int(@turn)] = cable
  pair = @rigging.pairs[Int(cable)]
  @tally.open_doors(edit @cabins[pair.gold], pair.gold, @rigging.floors[pair.gold])
  prove every guest: Guest { is_seated_once(@cabins, @tally, guest) }
  @tally.open_doors(edit @cabins[pair.jade], pair.jade, @rigging.floors[pair.jade])
}

fn Game.transfer(edit self, from: Car, to: Car) {
  proved require @can_transfer(from, to)
  claim has_crossed(old self, self, @turn, from, to)
  claim has_walked_one_guest(old self, self, from, to)

  guest = @cabins[from].let_out(@turn)
  @cabins[to].let_in(guest)
}

// Everyone gets out at the roof. In the lobby, an empty car takes on one of its own crew's guests.
fn Tally.open_doors(edit self, edit cabin: Cabin, car: Car, floor: Floor) {
  spec boards = floor == lobby and (old cabin).is_empty()
  spec next = Guest { crew: owner(car), number: (old @boarded)[Int(owner(car))] }
  claim cabin
    == if floor == roof { Cabin {} } else if boards { Cabin { left: next } } else { old cabin }
  claim every crew: Crew {
    @boarded[Int(crew)] == (old @boarded)[Int(crew)] + Int(boards and crew == owner(car))
      and @arrived[Int(crew)]
        == (old @arrived)[Int(crew)] + if floor == roof { (old cabin).count(crew) } else { 0 }
  }

  if floor == roof {
    @arrived[Int(Crew.gold)] += cabin.count(:gold)
    @arrived[Int(Crew.jade)] += cabin.count(:jade)
    cabin = Cabin {}
  } else if floor == lobby and cabin.is_empty() {
    @board(edit cabin, owner(car))
  }
}

fn Tally.board(edit self, edit cabin: Cabin, crew: Crew) {
  proved require cabin.is_empty()

  cabin.let_in(Guest { crew, number: @boarded[Int(crew)] })
  @boarded[Int(crew)] += 1
}
