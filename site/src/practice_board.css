.practice {
  display: grid;
  grid-template:
    "banner banner" auto
    "frame buttons" auto
    "frame outcome" auto
    "frame notes" 1fr
    / minmax(0, 1fr) var(--side-width);
  align-items: start;
  gap: 0.8rem var(--side-gap);
}

.banner {
  grid-area: banner;
  display: flex;
  align-items: center;
  justify-content: space-between;
  gap: 0.6rem;
  padding: 0.45rem 0.6rem 0.45rem 0.9rem;
  border-radius: var(--radius);
  background: var(--practice);
  color: #fff;
}

hgroup { display: flex; flex-wrap: wrap; align-items: baseline; gap: 0 1rem }
hgroup p { color: inherit; font-size: 0.85rem }
h2 { color: inherit; font-size: clamp(1.05rem, 4.5vw, 1.35rem); outline: none }
.banner button { flex: none; height: 2.6rem }

.frame { grid-area: frame; container-type: inline-size }
.outcome { grid-area: outcome; display: grid; align-content: start; gap: 0.4rem }
.notes { grid-area: notes; display: grid; gap: 0.6rem }

@media (width < 660px), (orientation: portrait) {
  .practice { grid-template: "banner" "frame" "buttons" "outcome" "notes" / minmax(0, 1fr) }
}
