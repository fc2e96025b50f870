polyline { fill: none; stroke-linejoin: round }
.rail { stroke: #56648f66; stroke-width: 2; stroke-linecap: round }
.strand { stroke: var(--cable); stroke-width: 3 }
.twist { stroke: #0a0e2480; stroke-width: 3; stroke-dasharray: 2 9 }
.sheave, .wheel { fill: #121938; stroke: var(--cable); stroke-width: 3 }
.spokes { stroke: var(--cable); stroke-width: 2 }
.hub { fill: var(--cable) }
.ratio { fill: var(--cable); font-size: 15px; font-weight: 600; text-anchor: end }

.holder { fill: var(--crew) }
.holder circle { stroke: #121938; stroke-width: 2 }
.holder text { fill: #0a0e24; font-size: 14px; font-weight: 700; text-anchor: middle }

.window { fill: #141a38; stroke: var(--crew); stroke-width: 2.5 }
.light { fill: var(--crew); opacity: 0.16 }
.trim { fill: var(--crew) }
.letter { fill: #fff0c9; font-size: 17px; font-weight: 700; text-anchor: middle }
.draggable { cursor: grab }
.draggable:active { cursor: grabbing }
