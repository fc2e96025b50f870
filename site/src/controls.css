.controls {
  display: grid;
  grid-template-columns: auto 1fr;
  gap: 0.4rem 0.75rem;
  align-items: center;
  padding: 0.75rem;
  border: 1px solid var(--edge);
  border-radius: var(--radius);
  background: var(--pane);
  outline: none;
}

h2:first-child, h2:first-child + div { grid-column: 1 / -1 }
.drives, .choices { display: flex; gap: 0.3rem; align-items: center; min-height: 2.5rem }
.choices { flex-wrap: wrap; justify-content: end; text-align: end }
.drives b { width: 1.25rem; color: var(--crew); font-size: 1.2rem }
.drives span { margin-inline-end: auto; color: var(--cable); white-space: nowrap }
small { color: var(--muted-foreground); line-height: 1.25 }

button {
  gap: 0.1rem;
  min-width: 2.9rem;
  padding-inline: 0.45rem;
  border: 1px solid color-mix(in srgb, var(--crew) 55%, transparent);
  background: transparent;
  color: var(--crew);
  font-weight: 700;
}

button.aimed { background: var(--crew); color: var(--night) }

/* The buttons narrow with the panel, so that a row of four fits beside its label. */
@container (width < 22rem) {
  .controls { padding: 0.5rem }
  .drives b { width: 1rem }
  button { min-width: clamp(2.25rem, 25cqw - 2.45rem, 2.9rem); padding-inline: 0.2rem }
}
