.result { display: flex; align-items: center; column-gap: 1rem }
.score { color: var(--muted-foreground); white-space: nowrap }
.score strong { color: var(--foreground); font: 700 3rem/1 var(--font-heading) }
.beside { display: grid; justify-items: start; gap: 0.25rem }
.remark { font: italic 1.05rem/1.25 var(--font-heading) }

.finding {
  display: grid;
  grid-template-columns: 1fr auto;
  align-content: start;
  align-items: baseline;
  gap: 0.2rem;
  padding: 0.65rem 0.85rem;
  border: 1px solid var(--border);
  border-radius: var(--radius);
  background: var(--card);
}

h3 {
  color: var(--aspect-text);
  font: 700 0.8rem var(--font-sans);
  letter-spacing: 0.08em;
  text-transform: uppercase;
}

.earned { font-weight: 600; font-variant-numeric: tabular-nums }
.meter, .headline, .detail { grid-column: 1 / -1 }
.meter { height: 5px; overflow: hidden; border-radius: 3px; background: var(--border) }
.meter div { height: 100%; background: var(--aspect-text) }
.headline { margin-top: 0.15rem; font: 700 1.2rem var(--font-heading) }
.detail { color: var(--muted-foreground); font-size: 0.88rem; line-height: 1.35 }
