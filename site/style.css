@import "stet/look";
@import "./sideways.css";
@import "./skies.css";

@palette { color: #b8432d; gray: warm }

:root {
  --font-heading: "Iowan Old Style", "Palatino Linotype", Palatino, Georgia, serif;
  --paper: light-dark(#faf5ea, #1d1a19);
  --practice: #2f6b4f;
  --radius: 10px;
  --side-width: clamp(17rem, 26vw, 21rem);
  --side-gap: 1.5rem;
}

@media (width >= 1600px) and (height >= 900px) {
  :root { font-size: 125% }
}

:root, body { background: var(--paper) }
p, h1, h2, h3 { margin: 0 }
h2, h3 { font-family: var(--font-heading) }

/* The pictures are in daylight even in dark mode, so they have their own inks. */
:where(.picture) {
  --ink: #2b3150;
  --pencil: #3346c2;
  --enlarge: 1;
  --lettering: calc(25px * var(--enlarge));

  display: block;
  width: 100%;
  text-anchor: middle;
}

/* Each kind of mistake has one colour, in the picture and in the notes. */
.depth { --aspect: #0b6e78; --aspect-text: light-dark(#0b6e78, #63c9d2) }
.low-point { --aspect: #9c2b86; --aspect-text: light-dark(#9c2b86, #ec9bdc) }
.kinks { --aspect: #b4480a; --aspect-text: light-dark(#a84208, #f8a868) }

/* The page is as wide as it can be while the whole picture still fits in the window's height. */
.page {
  --picture-width: max(min(30rem, 120dvh), (100dvh - 7rem) * 4 / 3);

  box-sizing: content-box;
  max-width: calc(var(--picture-width) + var(--side-gap) + var(--side-width));
  margin-inline: auto;
  padding: 0 clamp(0.6rem, 2vw, 1.5rem) 1rem;
}

/* Practice has a banner above the picture, and a wide window has room for its controls too. */
.page:has(.practice) { --picture-width: max(min(30rem, 120dvh), (100dvh - 11rem) * 4 / 3) }

@media (width >= 1100px) {
  .page:has(.practice) { max-width: calc(var(--picture-width) + 18rem + var(--side-width)) }
}

.page > header {
  display: flex;
  flex-wrap: wrap;
  align-items: center;
  justify-content: center;
  gap: 0 1rem;
  min-height: 5.5rem;
}

.title { display: flex; flex: 1 1 auto; align-items: center; min-height: 3rem }
h1 { margin-inline-end: auto; font-size: clamp(min(1.35rem, 6vw), 2.6vw, 2rem) }

/* A warning stays until it's dismissed, so it stands clear of the buttons on the right. */
.toasts:has([data-kind=warning]) { --toasts-inset: auto auto 1rem 1rem }
