.facts { display: flex; justify-content: space-between; gap: 1rem; margin: 0 }
.facts dt { color: var(--muted-foreground); font-size: 0.85rem }
.facts dd { margin: 0; font: 700 1.45rem var(--font-heading); white-space: nowrap }

.basket { margin: 0; padding: 0; border-top: 1px solid var(--border); list-style: none }

.basket li {
  display: grid;
  grid-template-columns: 1fr auto 3.5rem;
  margin: 0;
  padding: 0.35rem 0;
  border-bottom: 1px solid var(--border);
  font-variant-numeric: tabular-nums;
}

.basket strong { text-align: end }

.hint {
  padding-inline-start: 0.8rem;
  border-inline-start: 3px solid var(--primary);
  font: italic 1.1rem/1.35 var(--font-heading);
}
