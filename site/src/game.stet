// The rules of the game: whose turn it is, what they may do, and who has won.
import json { Json }
import ./building { Car, Crew, cars, lobby, owner, roof }
import ./cabin { Cabin, Guest }
import ./hotel { Hotel, starting_floors }
import ./rigging { Cable, Notches, Rigging, every_drive }

pub const guests_to_win = 3

pub type Move =
  | drive(cable: Cable, notches: Notches)
  | transfer(from: Car, to: Car)
  | reconnect(first: Car, second: Car)

pub Move is Json

// The arrays of two have an item for each crew.
pub type Game {
  pub readonly hotel: Hotel,
  pub readonly rigging: Rigging,
  pub readonly turn: Crew,
  pub readonly cabins: [Cabin; 6] = [Cabin {}; 6],
  pub readonly last_move: Move? = none,
  held: [Cable?; 2] = [none, none],
  boarded: [Int; 2] = [0, 0],
  arrived: [Int; 2] = [0, 0],
}
  // Every guest who has left the lobby is in a car or on the roof.
  claim every crew: Crew {
    @boarded[Int(crew)] == @arrived[Int(crew)] + riding(@cabins, crew)
  }

spec fn riding(cabins: [Cabin; 6], crew: Crew) -> Int {
  cabins[0].count(crew)
    + cabins[1].count(crew)
    + cabins[2].count(crew)
    + cabins[3].count(crew)
    + cabins[4].count(crew)
    + cabins[5].count(crew)
}

pub fn Game.new(hotel: Hotel, first: Crew) -> Game {
  var game = Game { hotel, rigging: Rigging(starting_floors(hotel)), turn: first }
  for car in cars { game.open_doors(car) }
  game
}

pub fn Game.floor(self, car: Car) -> Int { @rigging.floors[car] }

// How many of a crew's guests have reached the roof.
pub fn Game.score(self, crew: Crew) -> Int { @arrived[Int(crew)] }

// How many of a crew's guests have left the lobby.
pub fn Game.guests_boarded(self, crew: Crew) -> Int { @boarded[Int(crew)] }

// A crew holds the winch that it drove last, and the other crew can't drive that one. Without this
// rule, every climb could be undone on the next turn.
pub fn Game.holds(self, crew: Crew, cable: Cable) -> Bool { @held[Int(crew)] == cable }

// One car can bring both crews their third guest at once. The crew that drove it wins then.
pub fn Game.winner(self) -> Crew? {
  claim (result is none) == every crew: Crew { @score(crew) < 3 }
  claim if result is some(crew) { @score(crew) >= 3 }

  if @score(@turn.rival()) >= guests_to_win { return @turn.rival() }
  if @score(@turn) >= guests_to_win { @turn } else { none }
}

pub fn Game.allows(self, move: Move) -> Bool {
  if @winner() is not none { return false }
  match move {
    :drive(cable, notches) =>
      not @holds(@turn.rival(), cable) and @rigging.can_drive(cable, notches)
    :transfer(from, to) => @can_transfer(from, to)
    :reconnect(first, second) =>
      first < second and @rigging.can_reconnect(first, second) and @last_move != move
  }
}

fn Game.can_transfer(self, from: Car, to: Car) -> Bool {
  floor = @rigging.floors[from]
  from != to
    and @rigging.floors[to] == floor
    and @cabins[from].count(@turn) > 0
    and not @cabins[to].is_full()
    and @hotel.has_bridge(floor, from, to)
}

pub fn Game.moves(self) -> List<Move> {
  claim every move in result { @allows(move) }

  var moves = List<Move>()
  for cable in Cable.all {
    for notches in every_drive { @offer(edit moves, :drive(cable, notches)) }
  }

  for first in cars {
    for second in cars {
      if @floor(first) != @floor(second) { continue }
      @offer(edit moves, :transfer(first, second))
      @offer(edit moves, :reconnect(first, second))
    }
  }

  moves
}

fn Game.offer(self, edit moves: List<Move>, move: Move) {
  if @allows(move) { moves.push(move) }
}

// The game as it stands once this move has been made.
pub fn Game.after(self, move: Move) -> Game {
  require @allows(move)

  var next = self
  match move {
    :drive(cable, notches) => next.drive(cable, notches)
    :transfer(from, to) => next.transfer(from, to)
    :reconnect(first, second) => next.rigging.reconnect(first, second)
  }

  next.last_move = move
  next.turn = @turn.rival()
  next
}

fn Game.drive(edit self, cable: Cable, notches: Notches) {
  proved require @rigging.can_drive(cable, notches)

  @rigging.drive(cable, notches)
  @held[Int(@turn)] = cable
  @open_doors(@rigging.car_on(cable, :gold))
  @open_doors(@rigging.car_on(cable, :jade))
}

fn Game.transfer(edit self, from: Car, to: Car) {
  proved require @can_transfer(from, to)

  guest = @cabins[from].let_out(@turn)
  @cabins[to].let_in(guest)
}

// Everyone gets out at the roof. In the lobby, an empty car takes on one of its own crew's guests.
fn Game.open_doors(edit self, car: Car) {
  if @floor(car) == roof {
    @arrived[Int(Crew.gold)] += @cabins[car].count(:gold)
    @arrived[Int(Crew.jade)] += @cabins[car].count(:jade)
    @cabins[car] = Cabin {}
  } else if @floor(car) == lobby and @cabins[car].is_empty() {
    crew = owner(car)
    @cabins[car].let_in(Guest { crew, number: @boarded[Int(crew)] })
    @boarded[Int(crew)] += 1
  }
}
