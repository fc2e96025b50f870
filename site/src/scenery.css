.glass { fill: url(#glass); stroke: #8fb4f066; stroke-width: 2 }
.glint { fill: #cfe2ff0b }
.mullion { stroke: #a9c7ff1f }
.slab { stroke: #a9c7ff55; stroke-width: 2 }
.shaft { fill: #070b1e8c; stroke: var(--crew); stroke-opacity: 0.4 }
.canopy { fill: url(#lamplight); stroke: #ffe3b04d }
.baluster { fill: none; stroke: #ffe3b08c }
.deck { stroke: #f3dcb2; stroke-width: 3; stroke-linecap: round }
.beam { stroke: #56648f; stroke-width: 5; stroke-linecap: round }
.post { stroke: #56648f99; stroke-width: 2.5; stroke-linecap: round }
.door { fill: #ffe3b033; stroke: #ffe3b099; stroke-width: 1.5 }
.plinth { fill: #0a0e24 }
.festoon { fill: none; stroke: #56648f }
.bulbs { fill: none; stroke: #fff0c9; stroke-width: 4.5; stroke-linecap: round; stroke-dasharray: 0 13.8 }
.spot { fill: var(--crew); stroke: #0a0e24; stroke-width: 1.5 }

text { text-anchor: middle }
.floor-mark { fill: #b9c6ea; font-size: 16px }
.shaft-name { fill: var(--crew); font-size: 21px; font-weight: 700 }

.hotel-name {
  fill: #f3dcb2;
  font: 16px var(--font-heading);
  letter-spacing: 0.18em;
  text-transform: uppercase;
}
