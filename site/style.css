@import "stet/look";

@palette { color: #ffb454; gray: cool }

:root {
  --radius: 8px;
  --font-size: 0.9375rem;
  --font-heading: "Iowan Old Style", "Palatino Linotype", Palatino, Georgia, serif;
  --space: #070b16;
  --panel: #101829;
  --line: #24304a;
  --tile: #18233b;
  --button-line: #3a4a70;
  --text: #e8eefb;
  --faint: #98a7c4;
  --sun: #ffc46b;
  --frozen: #b5d4f5;
  --melting: #6fd6e8;
  --thawed: #8fdc84;
  --flooded: #ff8d7a;
}

/* The look's own parts take their colors from these. */
:root, .dark {
  --background: var(--space);
  --card: var(--panel);
  --popover: var(--panel);
  --border: var(--line);
}

body { background: var(--space); color: var(--text); font-variant-numeric: tabular-nums }
h1, h2, h3, p, dl, dd { margin: 0 }
svg { flex: none }

/* Whatever has a condition's class is drawn in its color. */
.is-frozen { --tone: var(--frozen) }
.is-melting { --tone: var(--melting) }
.is-thawed { --tone: var(--thawed) }
.is-flooded { --tone: var(--flooded) }

/* News appears over the sky, where it covers no control. */
.toasts { --toasts-inset: 4.6rem auto auto 1.2rem; width: min(17rem, 60vw) }

@media (width >= 106.25em) and (height >= 56.25em) {
  :root { font-size: 118% }
}
