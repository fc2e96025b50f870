// The winches, the cables and the cars.
import math { pi }
import ./building { Car, Crew, owner }
import ./layout { Point, cable_y, car_height, car_width, middle }
import ./rigging { Cable }
import ./words

const winch_radius = 18.0
const sheave_radius = 7.0

// A loop turns round a small wheel, which sits this far above its car.
const loop_rise = 9.0

pub view Rope(cable: Cable, gold_hook: Point, jade_hook: Point) {
  live corners = route(cable, :gold, gold_hook) + route(cable, :jade, jade_hook).reversed()
  live points = @corners.map(point => "{point.x},{point.y}").join(" ")

  <g class="rope {cable.name}">
    <path class="rail" d="M 40 {cable_y(cable) + sheave_radius} H {layout.width - 40.0}"/>
    <polyline class="strand" points={@points}/>
    // The dashes are counted from the cable's end, so they travel with it.
    <polyline class="twist" points={@points}/>
    <Sheaves cable={cable} crew={:gold} hook={gold_hook}/>
    <Sheaves cable={cable} crew={:jade} hook={jade_hook}/>
  </g>
}

// Where a cable comes down from the roof toward a car.
fn drop_x(cable: Cable, crew: Crew, hook: Point) -> F64 {
  if cable.strands(crew) == 1 { hook.x } else { hook.x - layout.side(crew) * sheave_radius }
}

// The corners of a cable, from one of its ends up to the roof. A slow car hangs in a loop, so that
// end is tied to the beam.
fn route(cable: Cable, crew: Crew, hook: Point) -> List<Point> {
  drop = drop_x(cable, crew, hook)
  over_sheave = [
    Point { x: drop, y: cable_y(cable) + sheave_radius },
    Point { x: drop - layout.side(crew) * sheave_radius, y: cable_y(cable) },
  ]
  if cable.strands(crew) == 1 { return [hook] + over_sheave }

  (outer, turn) = (hook.x + layout.side(crew) * sheave_radius, hook.y - loop_rise)
  [Point { x: outer, y: layout.beam }, Point { x: outer, y: turn }, Point { x: drop, y: turn }]
    + over_sheave
}

view Sheaves(cable: Cable, crew: Crew, hook: Point) {
  live x = drop_x(cable, crew, hook) - layout.side(crew) * sheave_radius

  <circle class="sheave" cx={@x} cy={cable_y(cable) + sheave_radius} r={sheave_radius}/>
  if cable.strands(crew) == 2 {
    <circle class="sheave" cx={hook.x} cy={hook.y - loop_rise} r={sheave_radius}/>
  }
}

// The wheel turns by as much as the cable that has passed over it.
pub view Winch(cable: Cable, gold_hook: Point, holder: Crew?) {
  live degrees = -gold_hook.y * F64(cable.gold_strands) / winch_radius * 180.0 / pi

  <g class="winch {cable.name}" transform="translate({middle} {cable_y(cable) + winch_radius})">
    <circle class="wheel" r={winch_radius}/>
    <path
      class="spokes"
      d="M -17 0 H 17 M -8.5 -14.7 L 8.5 14.7 M 8.5 -14.7 L -8.5 14.7"
      transform="rotate({@degrees})"
    />
    <circle class="hub" r="4"/>
    <text class="ratio" x="-28" y="11">"{cable.title} {words.ratio(cable)}"</text>
    if holder is some(crew) {
      <g class="holder {crew.name}">
        <circle r="9"/>
        <rect x="26" y="-5" width="88" height="21" rx="10.5"/>
        <text x="70" y="10.5">"{crew.title} holds"</text>
      </g>
    }
  </g>
}

pub view Cab(car: Car, floor: F64, is_draggable: Bool, ...g) {
  live corner = -car_width / 2.0

  <g
    class="cab {owner(car).name}"
    class.draggable={is_draggable}
    id="car-{car}"
    transform="translate({layout.shaft_x(car)} {layout.floor_y(floor)})"
    ...
  >
    <rect class="window" x={@corner} y={-car_height} width={car_width} height={car_height} rx="6"/>
    <path class="light" d="M -7 -44 h 14 L 27 -2 H -27 Z"/>
    <path
      class="trim"
      d="M {@corner} -42 q 0 -6 6 -6 h 48 q 6 0 6 6 Z M {@corner} 0 h {car_width} v 4 h {-car_width} Z"
    />
    <text class="letter" y="-20">{words.letter(car)}</text>
  </g>
}
