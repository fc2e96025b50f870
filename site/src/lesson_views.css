.lessons { display: grid; gap: 0.4rem; margin: 0.75rem 0; padding: 0; list-style: none; counter-reset: lesson }
li { margin: 0; counter-increment: lesson }

li button {
  display: flex;
  gap: 0.6rem;
  align-items: center;
  width: 100%;
  min-height: 2.75rem;
  padding: 0.45rem 0.7rem;
  border: 1px solid var(--edge);
  border-radius: var(--radius);
  text-align: start;
}

li button:hover { border-color: var(--primary); background: #f7bd5214 }
li button::before { content: counter(lesson); color: var(--gold); font: 1.2rem var(--font-heading) }
li b { margin-inline-end: auto }
.medal { display: flex; color: var(--jade); font-size: 1.15rem }
.star { color: var(--gold) }
.muted { margin: 0.25rem 0 0 }
small { color: var(--muted-foreground); white-space: nowrap }
footer { display: flex; justify-content: end }

.brief { padding: 0.6rem 0.75rem; border: 1px solid var(--edge); border-radius: var(--radius); background: var(--pane) }
.brief header { display: flex; gap: 0.5rem; align-items: baseline; justify-content: space-between }
.brief h2 { color: #f3dcb2; font: 1.25rem var(--font-heading); letter-spacing: 0; text-transform: none; outline: none }
.brief b { color: var(--gold); white-space: nowrap }
.brief p { margin: 0.2rem 0; line-height: 1.35 }
.brief button { gap: 0.25rem; min-height: 1.75rem }
