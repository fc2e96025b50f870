// The parts of the hotel that never move.
import ./building { Car, Crew, cars, lobby, owner, roof }
import ./game { guests_to_win }
import ./hotel { Bridge, Hotel }
import ./layout { floor_height, floor_y, ground, middle, shaft_width, shaft_x }
import ./pose
import ./words

const west_wall = 26.0
const east_wall = layout.width - west_wall
const terrace = floor_y(F64(roof))

pub view Scenery(hotel: Hotel) {
  <Paints/>
  <rect
    class="glass"
    x={west_wall}
    y={terrace}
    width={east_wall - west_wall}
    height={ground - terrace}
  />
  <rect
    fill="url(#panes)"
    x={west_wall}
    y={terrace}
    width={east_wall - west_wall}
    height={ground - terrace}
  />
  <path
    class="glint"
    d="M 150 {terrace} h 150 L {west_wall} 620 V 408 Z M 640 {terrace} h 46 L 346 {ground} h -46 Z"
  />
  <Lobby title={hotel.title}/>
  for car in cars { <Shaft car={car}/> }
  for bridge in hotel.bridges() key (bridge.floor, bridge.west) { <Skybridge bridge={bridge}/> }
  <Terrace/>
  for floor in lobby..=roof {
    y = floor_y(F64(floor)) - 19.0
    <text class="floor-mark" x="12" y={y}>{words.floor_mark(floor)}</text>
    <text class="floor-mark" x={layout.width - 12.0} y={y}>{words.floor_mark(floor)}</text>
  }
}

view Paints() {
  <defs>
    <linearGradient id="glass" x2="0" y2="1">
      <stop stop-color="#24457a" stop-opacity="0.8"/>
      <stop offset="1" stop-color="#141d42" stop-opacity="0.92"/>
    </linearGradient>
    <linearGradient id="lamplight" x2="0" y2="1">
      <stop stop-color="#ffe3b0" stop-opacity="0.04"/>
      <stop offset="1" stop-color="#ffe3b0" stop-opacity="0.34"/>
    </linearGradient>
    <pattern
      id="panes"
      x={middle}
      y={terrace}
      width="26"
      height={floor_height}
      patternUnits="userSpaceOnUse"
    >
      <path class="mullion" d="M 0 0 V {floor_height}"/>
      <path class="slab" d="M 0 {floor_height} h 26"/>
    </pattern>
    <pattern
      id="railing"
      x={middle}
      y={terrace}
      width="12"
      height="20"
      patternUnits="userSpaceOnUse"
    >
      <path class="baluster" d="M 0 20 L 6 4 L 12 20 M 0 4 h 12"/>
    </pattern>
  </defs>
}

view Lobby(title: Str) {
  <rect
    fill="url(#lamplight)"
    x={west_wall}
    y={ground - floor_height}
    width={east_wall - west_wall}
    height={floor_height}
  />
  <path
    class="door"
    d="M {middle - 22.0} {ground} v -30 a 22 22 0 0 1 44 0 v 30 Z m 22 0 v -52 m -22 22 h 44 m -22 0 l -15 -15 m 15 15 l 15 -15"
  />
  <rect class="plinth" x="8" y={ground} width={layout.width - 16.0} height="40" rx="4"/>
  <path class="deck" d="M 10 {ground + 1.0} H {layout.width - 10.0}"/>
  <text class="hotel-name" x={middle} y={ground + 26.0}>{title}</text>
}

view Skybridge(bridge: Bridge) {
  live west = shaft_x(bridge.west) - shaft_width / 2.0
  live span = shaft_x(bridge.east) + shaft_width / 2.0 - @west
  live deck = floor_y(F64(bridge.floor))

  <g class="skybridge">
    <rect class="canopy" x={@west} y={@deck - 48.0} width={@span} height="48" rx="8"/>
    <rect fill="url(#railing)" x={@west} y={@deck - 18.0} width={@span} height="18"/>
    <path class="deck" d="M {@west} {@deck + 1.0} h {@span}"/>
  </g>
}

view Shaft(car: Car) {
  live west = shaft_x(car) - shaft_width / 2.0

  <g class={owner(car).name}>
    <rect
      class="shaft"
      x={@west}
      y={layout.beam}
      width={shaft_width}
      height={ground - layout.beam}
    />
    <text class="shaft-name" x={shaft_x(car)} y={ground + 28.0}>{words.letter(car)}</text>
  </g>
}

view Terrace() {
  <path class="deck" d="M {west_wall - 4.0} {terrace + 1.0} H {east_wall + 4.0}"/>
  <path class="post" d="M 40 {terrace} V 29 M {layout.width - 40.0} {terrace} V 29"/>
  <path class="beam" d="M {west_wall + 10.0} {layout.beam} H {east_wall - 10.0}"/>
  <path class="festoon" d="M {middle - 106.0} {layout.beam + 4.0} q 53 26 106 0 q 53 26 106 0"/>
  <path class="bulbs" d="M {middle - 106.0} {layout.beam + 7.0} q 53 26 106 0 q 53 26 106 0"/>
  for crew in Crew.all {
    for place in 0..guests_to_win {
      spot = pose.in_atrium(crew, roof, place)
      <rect
        class="spot {crew.name}"
        x={spot.x - 8.0}
        y={spot.y - 2.0}
        width="16"
        height="6"
        rx="3"
      />
    }
  }
}
