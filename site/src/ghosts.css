.phantom, .walk { stroke: var(--crew); pointer-events: none }
.phantom { fill: var(--crew); fill-opacity: 0.22; stroke-width: 2.5; stroke-dasharray: 7 5 }
.walk { stroke-width: 5; stroke-linecap: round; stroke-dasharray: 0 12 }
