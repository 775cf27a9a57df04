/* On a phone that's held sideways, the picture and its buttons stay put on the left. All the rest is
   a column on the right, which is where a finger scrolls. */
@media (orientation: landscape) and ((width < 660px) or ((width < 1100px) and (height <= 540px))) {
  body .page:has(.frame) {
    --edge: 0.4rem;
    --picture-width: min((100svh - 2.9rem - 3 * var(--edge)) * 4 / 3, 100vw - 17rem);
    --column-start: calc(var(--picture-width) + var(--edge) + 1rem);

    max-width: none;
    padding-inline: var(--column-start) 0.6rem;

    > header { min-height: 0; margin-bottom: 0.5rem }
    h1 { font-size: clamp(0.95rem, 2.3vw, 1.35rem); line-height: 1.15 }
    .calendar { gap: 0.25rem; max-width: 100%; margin-top: 0.2rem; padding-inline: 0.2rem }

    .frame, div.buttons {
      position: fixed;
      inset: var(--edge) auto auto var(--edge);
      width: var(--picture-width);
    }

    div.buttons { top: calc(var(--picture-width) * 3 / 4 + 2 * var(--edge)) }

    .board { grid-template: "heading" "notes" / minmax(0, 1fr) }
    .practice { grid-template: "banner" "outcome" "editor" "notes" / minmax(0, 1fr) }
    .result { flex-wrap: wrap; row-gap: 0.2rem }
    .banner { flex-direction: column; align-items: stretch }
    .ways-out { flex-flow: wrap }
    .ways-out > button { flex: 1 }

    .on-picture { display: block }
    .outcome .alert { display: none }

    .toasts {
      --toasts-inset: auto 0.6rem var(--edge) auto;

      max-width: calc(100vw - var(--column-start) - 0.6rem);
    }
  }
}
