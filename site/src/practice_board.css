/* site/layout.css places these parts, and says which of the ground's two warnings shows. */
.banner {
  display: flex;
  justify-content: space-between;
  gap: 0.6rem;
  padding: 0.45rem 0.6rem 0.45rem 0.9rem;
  border-radius: var(--radius);
  background: var(--practice);
  color: #fff;
}

hgroup { display: flex; flex-wrap: wrap; align-items: baseline; gap: 0 1rem }
hgroup p { color: inherit; font-size: 0.85rem }
h2 { color: inherit; font-size: clamp(1.05rem, 4.5vw, 1.35rem); outline: none }
.ways-out { display: flex; flex: none; gap: 0.4rem }

/* Over the gorge's floor, it takes no room and so moves no control. */
.on-picture { position: absolute; inset: auto 0.4rem 0.4rem; pointer-events: none }
.on-picture .alert { padding: 0.3rem 0.6rem; font-size: 0.85rem; line-height: 1.25 }

/* The controls would move if the browser scrolled to follow a line of the outcome. */
.outcome { overflow-anchor: none; font-size: 0.92rem; line-height: 1.35 }

.outcome, .outcome > div, .notes { display: grid; align-content: start; gap: 0.5rem }
.comparison { font: 700 1.05rem/1.3 var(--font-heading) }
