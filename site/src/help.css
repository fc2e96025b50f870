h2 { outline: none }
p, dl { margin: 0.75rem 0 0 }
.turns { display: grid; grid-template-columns: auto 1fr; gap: 0.6rem 1rem }
.turns dt { color: var(--gold); font-weight: 700 }
.turns dd { margin: 0 }
footer { display: flex; justify-content: end; margin-top: 0.75rem }

@media (pointer: coarse) { .keys { display: none } }
