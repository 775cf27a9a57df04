.summary { display: grid; grid-template-columns: repeat(4, minmax(0, 1fr)); gap: 1.1rem }

.overall { align-self: center }
h2 { font-size: 1.6rem; outline: none }
.total { color: var(--muted-foreground) }
.total strong { color: var(--foreground); font: 700 3.6rem/1.1 var(--font-heading) }

figure {
  position: relative;
  margin: 0;
  padding: 0.45rem;
  border-radius: 4px;
  background: var(--card);
  box-shadow: 0 1px 2px #0002, 0 4px 14px #0001;
}

figure:nth-of-type(odd) { rotate: -0.7deg }
figure:nth-of-type(even) { rotate: 0.6deg }
figure svg { --enlarge: 1.5; background: linear-gradient(var(--sky-top), var(--sky-bottom) 75%) }
figure :global(.tag), figure :global(.smoke) { display: none }
figure :global(.breeze), figure :global(.drip) { animation: none }

figcaption {
  display: flex;
  justify-content: space-between;
  padding: 0.4rem 0.2rem 0;
  color: var(--foreground);
  font: 1.05rem var(--font-heading);
}

.onward { display: grid; align-content: center; gap: 0.6rem }
.onward p { text-align: center }
.onward button { height: 2.9rem; font-size: 1rem }

@media (width < 900px) {
  .summary { grid-template-columns: repeat(2, minmax(0, 1fr)); gap: 0.7rem }
}

@media (width < 520px) {
  .overall, .summary > :global(section) { grid-column: 1 / -1 }
  .onward button { padding-inline: 0.4rem; font-size: 0.85rem }
}
