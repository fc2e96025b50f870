.mark { cursor: pointer; animation: appear 0.25s }
.reach { fill: transparent }
.face { fill: #121938; stroke: var(--crew); stroke-width: 1.5; transition: fill 0.12s }
.sign, .tie { fill: none; stroke: var(--crew); stroke-width: 2.2; stroke-linecap: round; stroke-linejoin: round }
.tie { opacity: 0.55; pointer-events: none }
text { fill: var(--crew); font-size: 15px; font-weight: 700; text-anchor: middle }

.aimed .face { fill: var(--crew) }
.aimed .sign { stroke: var(--night) }
.aimed text { fill: var(--night) }

@keyframes appear { from { opacity: 0 } }
