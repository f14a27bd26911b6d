.vault {
  position: relative;
  grid-area: vault;
  display: grid;
  grid-template-columns: auto auto minmax(0, 1fr) auto;
  align-items: center;
  gap: 12px clamp(16px, 2.6vw, 48px);
  padding: 0.625rem 14px;
  border: 1px solid var(--line);
  border-radius: 14px;
  background: var(--panel);
}

.census p { margin-bottom: 5px; color: var(--faint); font-size: 0.85rem; line-height: 1.1 }
.census strong { color: var(--frozen); font-size: 1.05rem }
.census .awake { color: var(--sun) }

/* There's a light for each colonist. */
.pods { display: grid; grid: repeat(7, 4px) / auto-flow 4px; gap: 1px }
.pods i { border-radius: 1px; background: #2c4468; transition: background-color 0.8s }
.pods .open { background: var(--sun) }

.stores { display: flex; gap: 1rem; line-height: 1.2 }
#harvest { min-width: 5rem }
dt { color: var(--faint); font-size: 0.74rem; font-weight: 400 }
dd { font-size: 1.45rem; font-weight: 600 }
.note { color: var(--faint); font-size: 0.78rem; font-weight: 400 }
.alarm { color: var(--flooded) }

/* These fit their longest notes, so that Sell stays under the pointer as the notes change. */
#credits { min-width: 5.7rem }
#food { position: relative; flex: none; width: 8.4rem }
#food dd { width: fit-content }
#sell { position: absolute; inset: 0.3rem 0 auto auto; width: 4rem; padding-inline: 0 }

.waking { display: grid; grid-template-columns: 1fr 5.75rem; align-items: center; gap: 4px 10px }
.waking input { width: 100%; min-width: 0 }
.waking p { grid-column: 1 / -1 }
#wake, #sell { border: 1px solid var(--button-line); background: var(--tile); white-space: nowrap }
.onward { height: 3.25rem; padding-inline: 22px; font-size: 1.05rem; font-weight: 600 }

/* These sit on the bar's edge, over End year and Sell, so that nothing moves as they come and go. */
#bill { right: 14px }
#sale-note { grid-column: 2 / -1 }

#bill, #sale-note {
  position: absolute;
  top: -0.625rem;
  padding-inline: 8px;
  border: 1px solid var(--line);
  border-radius: 6px;
  background: var(--panel);
  line-height: 1.3;
}

/* Compact. */
@media (width <= 73.75em) {
  .pods { display: none }
}

/* Stacked. */
@media (width <= max(62.5em, 1000px)) {
  .vault {
    grid-template-columns: minmax(0, 1fr) auto;
    gap: 6px 12px;
    padding: 8px 12px;

    /* The advice sits on top of the bar. */
    border-top: 0;
    border-radius: 0;
  }

  .census, .stores { grid-column: 1 / -1 }
  .census p { margin: 0 }
  .stores { display: grid; grid-template-columns: 1fr auto 1fr; gap: 6px }
  #credits, #harvest { min-width: 0 }
  #food { width: 7.6rem }
  #sell { top: 0; height: 2rem }
  #harvest { justify-self: end }
  dd { font-size: 1.15rem }
  .note { font-size: 0.72rem }
  .waking { grid-template-columns: 1fr 5.25rem; gap: 2px 8px }
  #bill, #sale-note { position: static; grid-column: 1 / -1; padding: 0; border: 0 }
  #bill { text-align: right }
  #sale-note { text-align: center }
  .waking, .onward { order: 1 }
  .onward { height: 2.875rem; padding-inline: 12px; font-size: 0.95rem }
}

/* Phone. */
@media (width <= 40em) {
  /* A sale can shorten this note, which would move Sell from under the player's finger. */
  .waking p { min-height: 2lh; line-height: 1.2 }
}

/* Tiny. With a large font on a phone, the bar needs more rows. */
@media (width < 20em) {
  .stores { display: flex; flex-wrap: wrap; gap: 6px 1rem }
  #credits { min-width: 5.5rem }
  .waking, .onward { grid-column: 1 / -1 }
}
