// Shows what a move would do, before it's made.
import ./building { Car, Crew, owner }
import ./game { Game, Move }
import ./layout { car_center, car_height, car_width }

pub view Ghosts(game: Game, move: Move) {
  match move {
    :drive(cable, notches) => for crew in Crew.all {
      <Ghost
        car={game.rigging.car_on(cable, crew)}
        floor={game.rigging.stop(cable, notches, crew)}
      />
    }
    :transfer(from, to) => {
      (start, end) = (car_center(from, game.floor(from)), car_center(to, game.floor(to)))
      <path class="walk {game.turn.name}" d="M {start.x} {start.y + 8.0} H {end.x}"/>
      <Ghost car={to} floor={game.floor(to)}/>
    }
    :reconnect(first, second) => {
      <Ghost car={first} floor={game.floor(first)}/>
      <Ghost car={second} floor={game.floor(second)}/>
    }
  }
}

view Ghost(car: Car, floor: Int) {
  live center = car_center(car, floor)

  <rect
    class="phantom {owner(car).name}"
    x={-car_width / 2.0 - 3.0}
    y={-car_height / 2.0 - 3.0}
    width={car_width + 6.0}
    height={car_height + 6.0}
    rx="8"
    transform="translate({@center.x} {@center.y})"
  />
}
