.game {
  display: grid;
  grid-template:
    "top top" auto
    "planet band" minmax(0, 1fr)
    "vault vault" auto
    / minmax(0, 1fr) clamp(26rem, 35vw, 36rem);
  gap: 10px 18px;
  height: 100dvh;
  min-height: 650px;
  max-width: 1900px;
  margin-inline: auto;
  padding: 10px 18px 14px;
}

.top { grid-area: top; display: flex; align-items: center; gap: 12px 28px }
.top h1 { font-size: 1.45rem; font-weight: 500; line-height: 1.15 }
.top hgroup p { margin: 0; color: var(--sun); font-size: 0.9rem }
.tools { display: flex; margin-left: auto }
.planet { grid-area: planet; display: grid; grid-template-rows: minmax(0, 1fr) auto }

/* A notice has a row of its own, under the top bar's. */
.alert { flex-basis: 100%; order: 2; padding-block: 6px }
.top:has(.alert) { flex-wrap: wrap }
.game:has(.top .alert) { min-height: 690px }

@media (width <= 1000px) {
  .game {
    grid-template: "top" "planet" "band" "vault" / minmax(0, 1fr);
    height: auto;
    padding: 10px 10px 0;
  }

  .top { flex-wrap: wrap; gap: 6px 0 }
  .top h1 { font-size: clamp(1rem, 4.4vw, 1.45rem) }
  .planet { grid-template-rows: clamp(400px, 68vw, 560px) auto }
}

@media (width <= 640px) {
  .planet { grid-template-rows: auto auto }
}
