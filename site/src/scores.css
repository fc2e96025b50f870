.scores { display: grid; grid-template-columns: 1fr 1fr; gap: 0.5rem }

.score {
  display: flex;
  align-items: center;
  justify-content: space-between;
  padding: 0.5rem 0.7rem;
  border: 1px solid var(--edge);
  border-radius: var(--radius);
  background: var(--pane);
  color: var(--crew);
  line-height: 1.2;
  transition: border-color 0.3s, box-shadow 0.3s;
}

.active { border-color: var(--crew); box-shadow: 0 0 1rem -0.35rem var(--crew) }
small { display: block; color: var(--muted-foreground) }
.lamps { display: flex; gap: 0.2rem }

.lamp {
  display: grid;
  place-items: center;
  width: 1.5rem;
  height: 1.5rem;
  border-radius: 50%;
  background: #ffffff14;
  color: #ffffff40;
}

/* A lamp waits for its guest's car to get to the roof. */
.lit { background: var(--crew); color: var(--night); transition: all 0.4s 0.7s }

@container (width < 20rem) {
  .score { padding-inline: 0.45rem }
  .lamps { gap: 0.1rem }
  .lamp { width: 1.15rem; height: 1.15rem }
}
