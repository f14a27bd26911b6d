.bands { display: grid; grid-template-rows: repeat(9, minmax(0, 1fr)); height: 100% }

.band {
  display: grid;
  grid-template-columns: 100%;
  align-content: center;
  gap: 1px;
  min-height: 0;
  margin-block: 1px;
  padding: 0 8px;
  border-left: 3px solid var(--tone);
  border-radius: 0 8px 8px 0;
  background: rgb(16 24 41 / 0.92);
  line-height: 1.2;
  text-align: left;
  white-space: nowrap;
  transition: border-color 0.6s, background-color 0.15s;
}

.band:hover { background: #1a2640 }
.band[aria-pressed="true"] { background: #202e4d; box-shadow: inset 0 0 0 1px var(--sun) }
.line { display: flex; align-items: center; gap: 4px }
.name, .outlook { flex: 1; min-width: 0; overflow: hidden; text-overflow: ellipsis }
.name { font-size: 0.92rem; font-weight: 600 }
.degrees { min-width: 3.3em; color: var(--tone); font-size: 0.95rem; font-weight: 600; text-align: right }
.outlook { color: var(--faint); font-size: 0.76rem }
.alarm { color: var(--flooded); font-weight: 600 }
.holdings { display: flex; gap: 3px }
.farms, .holdings > span { display: flex; align-items: center; gap: 1px; font-size: 0.72rem }
.farms, .holdings { color: var(--faint) }
.line :global(svg) { width: 11px; height: 11px }
.standing { padding-inline: 2px; border-radius: 3px; background: var(--sun); color: var(--space) }

/* Small globe. The rows are low and narrow. */
@container (width < 42rem) {
  .band { gap: 0; padding-inline: 5px; line-height: 1.12 }
  .name, .degrees { font-size: 0.84rem }
  .outlook { font-size: 0.72rem }
}
