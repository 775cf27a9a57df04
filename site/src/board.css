/* site/layout.css places these parts. */
hgroup { display: grid; gap: 0 }

hgroup p {
  color: var(--primary-text);
  font-size: 0.8rem;
  font-weight: 700;
  letter-spacing: 0.1em;
  text-transform: uppercase;
}

hgroup h2 { font-size: 1.6rem; outline: none }

.notes { display: flex; flex-direction: column; gap: 0.8rem }
