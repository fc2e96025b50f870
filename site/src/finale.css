.burst { pointer-events: none }
.burst > g { opacity: 0; animation: burst 2.25s ease-out 4 }
circle { fill: none; stroke: var(--crew); stroke-width: 6; stroke-linecap: round; stroke-dasharray: 0 24.5 }
circle:nth-child(2) { stroke: #fff0c9; stroke-width: 4.5; stroke-dasharray: 0 22 }
circle:nth-child(3) { stroke-width: 4; stroke-dasharray: 0 20.1 }

@keyframes burst {
  0% { opacity: 1; scale: 0.05 }
  45% { opacity: 1; scale: 0.95 }
  80%, 100% { opacity: 0; scale: 1.05; translate: 0 14px }
}

.result {
  position: absolute;
  inset: 42% 0 auto;
  width: min(22rem, 90%);
  margin-inline: auto;
  padding: 1.25rem;
  border: 1px solid var(--crew);
  border-radius: 16px;
  background: #0d1232ee;
  box-shadow: 0 0 3rem -0.75rem var(--crew);
  text-align: center;
  animation: rise 0.5s ease-out;
}

.drawn { --crew: #f3dcb2 }
h2 { color: var(--crew); font: 2rem var(--font-heading); letter-spacing: 0; text-transform: none }
p { margin: 0.25rem 0 0 }
.row { justify-content: center; margin-top: 1rem }

@keyframes rise { from { opacity: 0; translate: 0 2rem } }
@media (prefers-reduced-motion: reduce) { .burst > g, .result { animation: none } }
