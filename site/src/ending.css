.ending, .worlds { display: grid; gap: 12px }
h2 { font: 500 1.6rem/1.15 var(--font-heading) }
.won h2 { color: var(--sun) }

footer {
  display: flex;
  flex-wrap: wrap;
  align-items: center;
  justify-content: end;
  gap: 8px;
  margin-top: 4px;
}

footer p { flex: 1; color: var(--faint); font-size: 0.85rem }

dl {
  display: flex;
  justify-content: space-between;
  gap: 16px;
  padding-block: 12px;
  border-block: 1px solid var(--line);
}

dt { color: var(--faint); font-size: 0.8rem; font-weight: 400 }
dd { font-size: 1.6rem; font-weight: 600 }

.world {
  display: grid;
  grid-template-columns: 52px auto 1fr;
  align-items: baseline;
  gap: 2px 12px;
  padding: 12px;
  border: 1px solid var(--line);
  border-radius: 12px;
  background: var(--tile);
  text-align: left;
  white-space: normal;
}

.world:hover { border-color: var(--sun) }
.world strong { font-size: 1.1rem }
.facts, .blurb { color: var(--faint); font-size: 0.85rem }
.facts em { color: var(--thawed); font-style: normal }
.blurb { grid-column: 2 / -1 }

.orb {
  grid-row: span 2;
  align-self: center;
  aspect-ratio: 1;
  border-radius: 50%;
  background: radial-gradient(circle at 30% 35%, transparent 30%, #060a22d0), linear-gradient(#e6effb 25%, var(--belt) 42% 58%, #e6effb 75%);
}

.orb-hibernia { --belt: #5d9c4c }
.orb-thule { --belt: #2466ad }
.orb-ember { --belt: #d9853b }

/* Tiny. */
@media (width < 20em) {
  .world { grid-template-columns: 52px 1fr }
  .facts { grid-column: 2 }
}

/* Wider than Stacked. Where there's room, the ending leaves the planet in view. */
@media (width > max(62.5em, 1000px)) {
  .beside-planet { margin-right: max(3vw, 50vw - 900px) }

  .beside-planet::backdrop {
    background: linear-gradient(90deg, transparent 45%, rgb(4 7 16 / 0.8) 65%);
  }
}
