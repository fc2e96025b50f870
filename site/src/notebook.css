.notebook {
  padding: 0.75rem;
  border: 1px solid var(--edge);
  border-radius: var(--radius);
  background: var(--pane);
  line-height: 1.4;
}

header { display: flex; align-items: center; justify-content: space-between }
p { margin: 0.4rem 0 0; color: var(--muted-foreground) }
ol { margin: 0.25rem 0 0; padding-inline-start: 1.4rem }
li { margin: 0.1rem 0; color: var(--jade) }
.borrowed { color: var(--gold); font-weight: 600 }

.route { pointer-events: none }
.route circle { fill: var(--night); stroke: var(--crew); stroke-width: 2 }

.route path {
  stroke: var(--crew);
  stroke-width: 4;
  stroke-linecap: round;
  stroke-dasharray: 0 10;
  animation: flow 0.9s linear infinite;
}

@keyframes flow { to { stroke-dashoffset: -10 } }
@media (prefers-reduced-motion: reduce) { .route path { animation: none } }
