.board {
  display: grid;
  grid-template:
    "frame heading" auto
    "frame notes" 1fr
    "frame buttons" auto
    / minmax(0, 1fr) var(--side-width);
  gap: 0.9rem var(--side-gap);
}

hgroup { grid-area: heading; display: grid; gap: 0 }

hgroup p {
  color: var(--primary-text);
  font-size: 0.8rem;
  font-weight: 700;
  letter-spacing: 0.1em;
  text-transform: uppercase;
}

hgroup h2 { font-size: 1.6rem; outline: none }

.frame { grid-area: frame; container-type: inline-size }
.notes { grid-area: notes; display: flex; flex-direction: column; gap: 0.8rem }

/* In a short window the notes run off the bottom, so the buttons go above them. */
@media (height < 720px) {
  .board {
    grid-template-areas: "frame heading" "frame buttons" "frame notes";
    grid-template-rows: auto auto 1fr;
  }
}

@media (orientation: portrait) {
  .board { grid-template: "heading" "frame" "buttons" "notes" / minmax(0, 1fr) }
}
