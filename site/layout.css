/* Where the parts of the week's board and of practice go, in each shape of window:

   - ANY WINDOW has the picture, and a column beside it. SHORT, WIDE, LARGE and NARROW adjust that.
   - A PHONE that's UPRIGHT has one column.
   - On one that's SIDEWAYS, the picture and its buttons stay put, and a column scrolls beside them.

   The sheets beside the views say how a part looks. They come after this one, and would win a tie,
   so they set nothing that's set here. summary.css lays out the week's end. */

/* ANY WINDOW */

:root {
  --side-width: clamp(17rem, 26vw, 21rem);
  --side-gap: 1.5rem;

  /* controls.css makes the picture's buttons this high, and a phone leaves room for them. */
  --button-height: 2.9rem;
}

/* The page is as wide as it can be while the whole picture still fits in the window's height. */
.page {
  --picture-width: max(min(30rem, 120dvh), (100dvh - 7rem) * 4 / 3);

  box-sizing: content-box;
  max-width: calc(var(--picture-width) + var(--side-gap) + var(--side-width));
  margin-inline: auto;
  padding: 0 clamp(0.6rem, 2vw, 1.5rem) 1rem;
}

/* Practice has a banner above the picture. */
.page:has(.practice) { --picture-width: max(min(30rem, 120dvh), (100dvh - 11rem) * 4 / 3) }

.page > header {
  display: flex;
  flex-wrap: wrap;
  align-items: center;
  justify-content: center;
  gap: 0 1rem;
  min-height: 5.5rem;
}

h1 { font-size: clamp(min(1.35rem, 6vw), 2.6vw, 2rem) }
.calendar { gap: 0.4rem; margin: 0.9rem 0 0; padding: 0.3rem 0.9rem 0.7rem }

/* A warning stays until it's dismissed, so it stands clear of the buttons on the right. */
.toasts:has([data-kind=warning]) { --toasts-inset: auto auto 1rem 1rem }

.board {
  display: grid;
  grid-template:
    "frame heading" auto
    "frame notes" 1fr
    "frame buttons" auto
    / minmax(0, 1fr) var(--side-width);
  gap: 0.9rem var(--side-gap);
}

.practice {
  display: grid;
  grid-template:
    "banner banner" auto
    "frame buttons" auto
    "frame outcome" auto
    "frame editor" auto
    "frame notes" 1fr
    / minmax(0, 1fr) var(--side-width);
  align-items: start;
  gap: 0.8rem var(--side-gap);
}

.board > hgroup { grid-area: heading }
.banner { grid-area: banner; align-items: center }
.buttons { grid-area: buttons }
.outcome { grid-area: outcome }
.editor { grid-area: editor }
.notes { grid-area: notes }
.stage { display: contents }
.ways-out > button { height: 2.6rem }

/* frame.stet draws this. scene.css and grips.css size the labels and the knobs by its width. */
.frame { grid-area: frame; container-type: inline-size }

/* The picture stays in sight while the controls scroll by. The grips and the ground's warning are
   placed against the frame, so in practice it's never `static`. */
.practice .frame { position: sticky; top: 0; z-index: 1 }

/* These two keep their heights, so that the controls don't move when a change clears them. */
.practice .outcome { min-height: 12rem }
.practice .notes { min-height: 24rem }

/* GroundWarning is drawn twice. The one in the outcome shows, except on a phone. */
.on-picture { display: none }

/* SHORT: the notes would run off the bottom, so the buttons go above them. */
@media (height < 720px) {
  .board {
    grid-template-areas: "frame heading" "frame buttons" "frame notes";
    grid-template-rows: auto auto 1fr;
  }
}

/* WIDE: practice has room for its controls on the picture's left. */
@media (width >= 1100px) {
  .page:has(.practice) { max-width: calc(var(--picture-width) + 18rem + var(--side-width)) }

  @media (orientation: landscape) {
    .practice {
      grid-template:
        "banner banner banner" auto
        "editor frame buttons" auto
        "editor frame outcome" auto
        "editor frame notes" 1fr
        / 16rem minmax(0, 1fr) clamp(17rem, 22vw, 21rem);
      column-gap: 1.1rem;
    }

    .practice .outcome, .practice .notes { min-height: 0 }
  }
}

/* LARGE */
@media (width >= 1600px) and (height >= 900px) {
  :root { font-size: 125% }
}

/* NARROW */
@media (width < 520px) {
  .ways-out { flex-direction: column }
  .ways-out > button { height: 2.3rem }
}

/* A PHONE, which is any window that's upright or small. */
@media (orientation: portrait) or (width < 660px) or ((width < 1100px) and (height <= 540px)) {
  /* The outcome may have scrolled away, so the warning is on the picture. */
  .on-picture { display: block }
  .outcome .alert { display: none }

  /* UPRIGHT */
  @media (orientation: portrait) {
    .board { grid-template: "heading" "frame" "buttons" "notes" / minmax(0, 1fr) }
    .practice { grid-template: "banner" "stage" "outcome" "editor" "notes" / minmax(0, 1fr) }
    .practice .frame { position: relative }
    .practice .outcome { min-height: 10.5rem }

    /* The controls are below the picture here, so its buttons stay in sight with it. */
    .stage {
      grid-area: stage;
      display: grid;
      grid-template: "frame" "buttons" / minmax(0, 1fr);
      gap: 0.5rem;
      position: sticky;
      top: 0;
      z-index: 1;
      margin: 0 -0.5rem -0.5rem;
      padding: 0 0.5rem 0.5rem;
      background: var(--paper);
    }

    /* A control that takes the focus is scrolled clear of them. */
    .editor * { scroll-margin-top: calc(75vw + var(--button-height) + 1.6rem) }
  }

  /* SIDEWAYS */
  @media (orientation: landscape) {
    /* The header and messages join the column, except at the week's end, which has no frame. */
    .page:has(.frame) {
      --edge: 0.4rem;
      --room-for-picture: calc(100svh - var(--button-height) - 3 * var(--edge));
      --picture-width: min(var(--room-for-picture) * 4 / 3, 100vw - 17rem);
      --column-start: calc(var(--picture-width) + var(--edge) + 1rem);

      max-width: none;
      padding-inline: var(--column-start) 0.6rem;

      > header { min-height: 0; margin-bottom: 0.5rem }
      h1 { font-size: clamp(0.95rem, 2.3vw, 1.35rem); line-height: 1.15 }
      .calendar { gap: 0.25rem; max-width: 100%; margin-top: 0.2rem; padding-inline: 0.2rem }

      .toasts {
        --toasts-inset: auto 0.6rem var(--edge) auto;

        max-width: calc(100vw - var(--column-start) - 0.6rem);
      }
    }

    .board .frame, .practice .frame, .buttons {
      position: fixed;
      inset: var(--edge) auto auto var(--edge);
      width: var(--picture-width);
    }

    .buttons { top: calc(var(--picture-width) * 3 / 4 + 2 * var(--edge)) }

    .board { grid-template: "heading" "notes" / minmax(0, 1fr) }
    .practice { grid-template: "banner" "outcome" "editor" "notes" / minmax(0, 1fr) }
    .result { flex-wrap: wrap; row-gap: 0.2rem }
    .banner { flex-direction: column; align-items: stretch }
    .ways-out { flex-flow: row wrap }
    .ways-out > button { flex: 1 }
  }
}
