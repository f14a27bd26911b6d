/* style.css says what each layout is, and which sheets share its width. */
.game {
  --least-height: 40.625rem;
  display: grid;
  grid-template:
    "top top" auto
    "planet band" minmax(0, 1fr)
    "advice band" auto
    "vault vault" auto
    / minmax(0, 1fr) clamp(26rem, 35vw, 36rem);
  gap: 0.625rem 18px;
  min-height: max(100dvh, var(--least-height));
  max-width: max(1900px, 100rem);
  margin-inline: auto;
  padding: 10px 18px 14px;
}

.top { grid-area: top; display: flex; align-items: center; gap: 12px 28px }
.top h1 { font-size: 1.45rem; font-weight: 500; line-height: 1.15 }
.top hgroup p { margin: 0; color: var(--sun); font-size: 0.9rem }
.tools { display: flex; margin-left: auto }
.dock { display: contents }

/* The sky runs on through the gap, to the advice. */
.planet { grid-area: planet; display: grid; margin-bottom: -0.625rem }

/* A notice has a row of its own, under the top bar's. */
.alert { flex-basis: 100%; order: 2; padding-block: 6px }
.top:has(.alert) { flex-wrap: wrap }
.game:has(.top .alert) { --least-height: 43.125rem }

/* Stacked. */
@media (width <= max(62.5em, 1000px)) {
  .game {
    grid-template: "top" "planet" "band" "vault" / minmax(0, 1fr);
    min-height: 0;
    padding: 10px 10px 0;
  }

  .top { flex-wrap: wrap; gap: 6px 0 }
  .top h1 { font-size: clamp(1rem, 4.4vw, 1.45rem) }
  .planet { grid-template-rows: clamp(25rem, 68vw, 35rem) }

  /* The advice goes with the bottom bar, so that a warning shows whenever End year does. */
  .dock { grid-area: vault; display: block }
}

/* Phone. */
@media (width <= 40em) {
  .planet { grid-template-rows: auto }
}

/* Pinned. The advice and the credits stay in view while the page is scrolled to the shop, if that
   leaves room for it. */
@media (20em <= width <= max(62.5em, 1000px)) and (height >= 37.5em) {
  .dock { position: sticky; bottom: 0; border-radius: 14px 14px 0 0; box-shadow: 0 -4px 10px var(--space) }

  /* Whatever takes the focus is scrolled clear of the bar and the longest advice. */
  .game > :global(section :is(button, input, [tabindex])) { scroll-margin-bottom: 25rem }
}
