.practice {
  display: grid;
  grid-template:
    "banner banner" auto
    "frame buttons" auto
    "frame outcome" auto
    "frame editor" auto
    "frame notes" 1fr
    / minmax(0, 1fr) var(--side-width);
  align-items: start;
  gap: 0.8rem var(--side-gap);
}

.banner {
  grid-area: banner;
  display: flex;
  align-items: center;
  justify-content: space-between;
  gap: 0.6rem;
  padding: 0.45rem 0.6rem 0.45rem 0.9rem;
  border-radius: var(--radius);
  background: var(--practice);
  color: #fff;
}

hgroup { display: flex; flex-wrap: wrap; align-items: baseline; gap: 0 1rem }
hgroup p { color: inherit; font-size: 0.85rem }
h2 { color: inherit; font-size: clamp(1.05rem, 4.5vw, 1.35rem); outline: none }
.ways-out { display: flex; flex: none; gap: 0.4rem }
.ways-out > :global(button) { height: 2.6rem }

@media (width < 520px) {
  .ways-out { flex-direction: column }
  .ways-out > :global(button) { height: 2.3rem }
}

/* The picture stays in sight while the controls scroll by. */
.frame { grid-area: frame; container-type: inline-size; position: sticky; top: 0; z-index: 1 }

.stage { display: contents }

/* A phone shows it. Over the gorge's floor, it takes no room and so moves no control. */
.on-picture { display: none; position: absolute; inset: auto 0.4rem 0.4rem; pointer-events: none }
.on-picture .alert { padding: 0.3rem 0.6rem; font-size: 0.85rem; line-height: 1.25 }

/* These two keep their heights, so that the controls don't move when a change clears them. */
.outcome { grid-area: outcome; min-height: 12rem; font-size: 0.92rem; line-height: 1.35 }
.notes { grid-area: notes; min-height: 24rem }

/* Nor may the browser scroll to follow a line of the outcome. */
.outcome { overflow-anchor: none }

.outcome, .outcome > div, .notes { display: grid; align-content: start; gap: 0.5rem }
.comparison { font: 700 1.05rem/1.3 var(--font-heading) }

/* The controls are below the picture here, so its buttons and any warning stay in sight with it. */
@media (orientation: portrait) {
  .practice { grid-template: "banner" "stage" "outcome" "editor" "notes" / minmax(0, 1fr) }
  .frame { position: relative }
  .outcome { min-height: 10.5rem }

  .stage {
    grid-area: stage;
    display: grid;
    grid-template: "frame" "buttons" / minmax(0, 1fr);
    gap: 0.5rem;
    position: sticky;
    top: 0;
    z-index: 1;
    margin: 0 -0.5rem -0.5rem;
    padding: 0 0.5rem 0.5rem;
    background: var(--paper);
  }

  .on-picture { display: block }
  .outcome .alert { display: none }

  /* A control that takes the focus is scrolled clear of them. */
  .practice > :global(.editor *) { scroll-margin-top: calc(75vw + 4.5rem) }
}

@media (width >= 1100px) and (orientation: landscape) {
  .practice {
    grid-template:
      "banner banner banner" auto
      "editor frame buttons" auto
      "editor frame outcome" auto
      "editor frame notes" 1fr
      / 16rem minmax(0, 1fr) clamp(17rem, 22vw, 21rem);
    column-gap: 1.1rem;
  }

  .outcome, .notes { min-height: 0 }
}
