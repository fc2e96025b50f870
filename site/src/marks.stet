// The moves that are on offer, drawn in the hotel where they would happen. These are for the
// pointer. The buttons in controls.stet make the same moves from the keyboard.
import ./building { Car, cars }
import ./game { Game, Move }
import ./layout { car_center, car_height, floor_y, shaft_x }
import ./previews
import ./session
import ./words

const doorway_spacing = 42.0

// Safari says that every click is a mouse's, so this goes by the press that came before it.
var is_finger = false

pub fn note_press(event: PointerEvent) { @is_finger = event.touch }

fn choose(move: Move, event: PointerEvent) {
  // The page takes any click that reaches it for a tap elsewhere.
  event.stop_propagation()

  // A finger can't point at a mark, so its first tap previews the move, and its second makes it.
  if @is_finger and previews.tapped != move { previews.tap(move) } else { session.play(move) }
}

pub view Marks(game: Game, moves: List<Move>) {
  <g class={game.turn.name}>
    for move in moves key move {
      <g
        class="mark"
        role="presentation"
        class.aimed={previews.aimed == move}
        data-move={words.command(game, move)}
        on.pointermove={previews.aim(move)}
        on.pointerleave={previews.aim(none)}
        on.click={choose(move, event)}
      >
        match move {
          :drive(cable, notches) => <Landing
            game={game}
            car={game.rigging.car_on(cable, game.turn)}
            floor={game.rigging.stop(cable, notches, game.turn)}
          />
          :transfer(from, to) => <Doorway game={game} moves={moves} from={from} to={to}/>
          :reconnect(first, second) => <Coupling game={game} first={first} second={second}/>
        }
      </g>
    }
  </g>
}

view Landing(game: Game, car: Car, floor: Int) {
  live center = car_center(car, floor)

  <g class="landing" transform="translate({@center.x} {@center.y})">
    <rect class="reach" x="-34" y="-22" width="68" height="44"/>
    <circle class="face" r="15"/>
    <path
      class="sign"
      d={if floor > game.floor(car) { "M -7 3 L 0 -4 L 7 3" } else { "M -7 -3 L 0 4 L 7 -3" }}
    />
  </g>
}

// The transfers into one car stand side by side on its roof, and shrink if they need the room.
view Doorway(game: Game, moves: List<Move>, from: Car, to: Car) {
  live sources = moves.filter_map(move => {
    if move is :transfer(source, target) and target == to { source } else { none }
  })

  live count = F64(@sources.size)
  live rank = F64(@sources.count(source => source < from))
  live spacing = min(doorway_spacing, layout.shaft_spacing / @count)
  live x = shaft_x(to) + @spacing * (@rank - (@count - 1.0) / 2.0)
  live y = floor_y(F64(game.floor(to))) - car_height - 3.0

  <g class="doorway" transform="translate({@x} {@y})">
    <g transform="scale({@spacing / doorway_spacing})">
      <rect class="face" x="-20" y="-12" width="40" height="24" rx="12"/>
      <text x="-8" y="5.5">{words.letter(from)}</text>
      <path class="sign" d="M 2 -5 h 6 v 10 m -4 -4 l 4 4 l 4 -4"/>
    </g>
  </g>
}

view Coupling(game: Game, first: Car, second: Car) {
  live y = floor_y(F64(game.floor(first))) + 5.0

  <path class="tie" d="M {shaft_x(first)} {@y} v 5 H {shaft_x(second)} v -5"/>
  <g transform="translate({coupling_x(game, first, second)} {@y + 2.0})">
    <circle class="face" r="13"/>
    <path class="sign" d="M 6 -3.5 h -12 l 3 -3 M -6 3.5 h 12 l -3 3"/>
  </g>
}

// The middle of the tie, unless that's on the roof of another car, where its transfers go.
fn coupling_x(game: Game, first: Car, second: Car) -> F64 {
  is_on_a_roof = cars.any(car => first < car < second and game.floor(car) == game.floor(first) - 1)
  if is_on_a_roof { shaft_x(first) } else { (shaft_x(first) + shaft_x(second)) / 2.0 }
}
