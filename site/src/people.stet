// The guests, who wear their crew's color. Each is drawn standing at the origin.
import ./pose { Figure }

const outfits = [
  "M -6 -23 h 12 l 2 14 h -3 v 9 h -4 v -8 h -2 v 8 h -4 v -9 h -3 Z",
  "M -4.5 -23 h 9 l -1 8 l 6 15 h -19 l 6 -15 Z",
]

const hats = [
  "M -8 -31 h 16 v -1.6 h -3.6 v -7 h -8.8 v 7 h -3.6 Z",
  "M -10.5 -30 q 5 -2.5 6 -3 q 4.5 -7 9 0 q 1 0.5 6 3 Z",
  "M -7.5 -31 h 15 v -1.5 h -2.5 q -5 -9 -10 0 h -2.5 Z",
  "M -6 -28 q -1 -8 6 -8 q 4 0 5 3 q 1 -6 6 -7 q 0 7 -5 9 v 1 Z",
]

pub view Person(figure: Figure) {
  live number = figure.guest.number

  <g class="guest {figure.guest.crew.name}" transform="translate({figure.feet.x} {figure.feet.y})">
    <path d={outfits[@number % outfits.size]}/>
    <circle class="skin-{(@number + Int(figure.guest.crew)) % 3}" cy="-28" r="4.8"/>
    <path d={hats[@number % hats.size]}/>
  </g>
}
