// The moves that are on offer, drawn in the hotel where they would happen. These are for the
// pointer. The buttons in controls.stet make the same moves from the keyboard.
import ./building { Car }
import ./game { Game, Move }
import ./layout { Point, car_center, car_height, floor_y, shaft_x }
import ./session
import ./words

pub view Marks(game: Game, moves: List<Move>) {
  <g class={game.turn.name}>
    for move in moves key move {
      <g
        class="mark"
        role="presentation"
        class.aimed={session.aimed == move}
        data-move={words.command(game, move)}
        on.pointermove={session.aim(move)}
        on.pointerleave={session.aim(none)}
        on.click={session.play(move)}
      >
        match move {
          :drive(cable, notches) => <Landing
            game={game}
            car={game.rigging.car_on(cable, game.turn)}
            floor={game.rigging.stop(cable, notches, game.turn)}
          />
          :transfer(from, to) => <Doorway from={from} at={doorway_place(game, moves, from, to)}/>
          :reconnect(first, second) => <Coupling
            first={first}
            second={second}
            floor={game.floor(first)}
          />
        }
      </g>
    }
  </g>
}

view Landing(game: Game, car: Car, floor: Int) {
  live center = car_center(car, floor)

  <g class="landing" transform="translate({@center.x} {@center.y})">
    <rect class="reach" x="-34" y="-22" width="68" height="44"/>
    <circle class="face" r="15"/>
    <path
      class="sign"
      d={if floor > game.floor(car) { "M -7 3 L 0 -4 L 7 3" } else { "M -7 -3 L 0 4 L 7 -3" }}
    />
  </g>
}

// The transfers into one car stand side by side on its roof.
fn doorway_place(game: Game, moves: [Move], from: Car, to: Car) -> Point {
  count = moves.count(move => move is :transfer(_, target) and target == to)
  rank = moves.count(move => move is :transfer(source, target) and target == to and source < from)
  spacing = min(42.0, 88.0 / F64(count))
  Point {
    x: shaft_x(to) + spacing * (F64(rank) - F64(count - 1) / 2.0),
    y: floor_y(F64(game.floor(to))) - car_height - 3.0,
  }
}

view Doorway(from: Car, at: Point) {
  <g class="doorway" transform="translate({at.x} {at.y})">
    <rect class="face" x="-20" y="-12" width="40" height="24" rx="12"/>
    <text x="-8" y="5.5">{words.letter(from)}</text>
    <path class="sign" d="M 2 -5 h 6 v 10 m -4 -4 l 4 4 l 4 -4"/>
  </g>
}

view Coupling(first: Car, second: Car, floor: Int) {
  live y = floor_y(F64(floor)) + 5.0
  live center = (shaft_x(first) + shaft_x(second)) / 2.0

  <path class="tie" d="M {shaft_x(first)} {@y} v 5 H {shaft_x(second)} v -5"/>
  <g transform="translate({@center} {@y + 3.0})">
    <circle class="face" r="13"/>
    <path class="sign" d="M 6 -3.5 h -12 l 3 -3 M -6 3.5 h 12 l -3 3"/>
  </g>
}
