.guest { pointer-events: none }
path { fill: var(--crew); stroke: #0a0e24; stroke-width: 1.5; paint-order: stroke; stroke-linejoin: round }
.skin-0 { fill: #f7d9bf }
.skin-1 { fill: #b9805a }
.skin-2 { fill: #e0ad82 }
