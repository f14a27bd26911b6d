@import "stet/look";

/* The layouts

   On a wide window the planet and the band's panel are side by side, over the bottom bar. The other
   layouts are below. A query can't use a variable, so each is written out under its name in every
   sheet that's listed for it, and all of those have to change together.

   Large     106.25em or more, and 56.25em high: style.css
             Everything is drawn larger.
   Compact   73.75em or less: globe, vault
             The bar drops its lights, and the sky runs to the window's edge until it's Stacked.
   Stacked   max(62.5em, 1000px) or less: app, chart, ending, globe, guidance, vault
             There's one column, and the advice sits on top of the bar.
   Pinned    Stacked, but 20em or more, and 37.5em high: app
             The advice and the bar stay in view as the page is scrolled.
   Phone     40em or less: app, globe, guidance, shop, vault
             The list of bands goes under the globe, and the shop's buttons are taller.
   Narrow    Under 22.5em: shop
             The shop has one column.
   Tiny      Under 20em: app (where Pinned ends), ending, vault
             The bar and the choice of a world take more rows.

   One more goes by the width of the globe's stage, and not of the window.

   Small globe   Under 42rem: band_list, globe
                 The list of bands is narrower, with smaller type.

   Sizes that have to hold text are in rems, and those of windows in ems, so that a larger font is
   laid out as a smaller window would be. Two columns also need 1000 pixels, however small the font.
   README.md, layout.tests and test/layout.mjs give some of these in pixels, at 16 to the em. */

@palette { color: #ffb454; gray: cool }

:root {
  --radius: 8px;
  --font-size: 0.9375rem;
  --font-heading: "Iowan Old Style", "Palatino Linotype", Palatino, Georgia, serif;
  --space: #070b16;
  --panel: #101829;
  --line: #24304a;
  --tile: #18233b;
  --button-line: #3a4a70;
  --text: #e8eefb;
  --faint: #98a7c4;
  --sun: #ffc46b;
  --frozen: #b5d4f5;
  --melting: #6fd6e8;
  --thawed: #8fdc84;
  --flooded: #ff8d7a;
}

/* The look's own parts take their colors from these. */
:root, .dark {
  --background: var(--space);
  --card: var(--panel);
  --popover: var(--panel);
  --border: var(--line);
}

body { background: var(--space); color: var(--text); font-variant-numeric: tabular-nums }
h1, h2, h3, p, dl, dd { margin: 0 }
svg { flex: none }

/* Whatever has a condition's class is drawn in its color. */
.is-frozen { --tone: var(--frozen) }
.is-melting { --tone: var(--melting) }
.is-thawed { --tone: var(--thawed) }
.is-flooded { --tone: var(--flooded) }

/* News appears over the sky, where it covers no control. */
.toasts { --toasts-inset: 4.6rem auto auto 1.2rem; width: min(17rem, 60vw) }

/* Large. */
@media (width >= 106.25em) and (height >= 56.25em) {
  :root { font-size: 118% }
}
