fieldset { display: grid; gap: 0.4rem; margin: 0; padding: 0; border: 0 }
.two { grid-template-columns: 1fr 1fr }

label {
  display: flex;
  gap: 0.6rem;
  align-items: center;
  margin: 0;
  padding: 0.45rem 0.7rem;
  border: 1px solid var(--edge);
  border-radius: var(--radius);
  cursor: pointer;
}

label:has(:checked) { border-color: var(--primary); background: #f7bd5214 }
small { display: block; color: var(--muted-foreground); font-weight: 400 }
