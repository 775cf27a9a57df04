@import "stet/look";
@import "./layout.css";
@import "./skies.css";

@palette { color: #b8432d; gray: warm }

:root {
  --font-heading: "Iowan Old Style", "Palatino Linotype", Palatino, Georgia, serif;
  --paper: light-dark(#faf5ea, #1d1a19);
  --practice: #2f6b4f;
  --radius: 10px;
}

:root, body { background: var(--paper) }
p, h1, h2, h3 { margin: 0 }
h2, h3 { font-family: var(--font-heading) }

/* The pictures are in daylight even in dark mode, so they have their own inks. */
:where(.picture) {
  --ink: #2b3150;
  --pencil: #3346c2;
  --enlarge: 1;
  --lettering: calc(25px * var(--enlarge));

  display: block;
  width: 100%;
  text-anchor: middle;
}

/* Each kind of mistake has one colour, in the picture and in the notes. */
.depth { --aspect: #0b6e78; --aspect-text: light-dark(#0b6e78, #63c9d2) }
.low-point { --aspect: #9c2b86; --aspect-text: light-dark(#9c2b86, #ec9bdc) }
.kinks { --aspect: #b4480a; --aspect-text: light-dark(#a84208, #f8a868) }

.title { display: flex; flex: 1 1 auto; align-items: center; min-height: 3rem }
h1 { margin-inline-end: auto }
