.burst { pointer-events: none }
.burst > g { opacity: 0; animation: burst 2.25s ease-out 4 }
circle { fill: none; stroke: var(--crew); stroke-width: 6; stroke-linecap: round; stroke-dasharray: 0 24.5 }
circle:nth-child(2) { stroke: #fff0c9; stroke-width: 4.5; stroke-dasharray: 0 22 }
circle:nth-child(3) { stroke-width: 4; stroke-dasharray: 0 20.1 }

@keyframes burst {
  0% { opacity: 1; scale: 0.05 }
  45% { opacity: 1; scale: 0.95 }
  80%, 100% { opacity: 0; scale: 1.05; translate: 0 14px }
}

.result {
  padding: 0.75rem;
  border: 1px solid var(--crew);
  border-radius: var(--radius);
  background: #0d1232ee;
  box-shadow: inset 0 0 2rem -1rem var(--crew);
  text-align: center;
  animation: fade-in 0.5s ease-out;
}

.drawn { --crew: #f3dcb2 }
h2 { color: var(--crew); font: 1.75rem var(--font-heading); letter-spacing: 0; text-transform: none }
p { margin: 0.25rem 0 0 }
.row { justify-content: center; margin-top: 0.75rem }

/* A button takes the focus as the card appears, and this brings all of the card into view with it. */
button { scroll-margin-block: 9rem 1rem }

@keyframes fade-in { from { opacity: 0 } }
@media (prefers-reduced-motion: reduce) { .burst > g, .result { animation: none } }
