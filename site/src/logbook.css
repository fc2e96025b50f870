.logbook { flex: none; margin: 0; padding: 0 0.75rem; border: 1px solid var(--edge); border-radius: var(--radius); background: var(--pane) }
summary { padding-block: 0.5rem; color: var(--muted-foreground) }
ol { margin: 0 0 0.75rem; padding-inline-start: 1.8rem; color: var(--muted-foreground); line-height: 1.35 }
b { color: var(--crew) }
