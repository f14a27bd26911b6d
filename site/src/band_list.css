.bands { display: grid; grid-template-rows: repeat(9, minmax(0, 1fr)); height: 100% }

.band {
  display: grid;
  grid-template-columns: auto auto;
  align-content: center;
  justify-content: space-between;
  gap: 1px 6px;
  min-height: 0;
  margin-block: 1px;
  padding: 0 10px;
  border-left: 3px solid var(--tone);
  border-radius: 0 8px 8px 0;
  background: rgb(16 24 41 / 0.92);
  line-height: 1.2;
  text-align: left;
  white-space: nowrap;
  transition: border-color 0.6s, background-color 0.15s;
}

.band:hover { background: #1a2640 }
.band[aria-pressed="true"] { background: #202e4d; box-shadow: inset 0 0 0 1px var(--sun) }
.name { font-size: 0.92rem; font-weight: 600 }
.degrees { color: var(--tone); font-size: 0.95rem; font-weight: 600; text-align: right }
.outlook { color: var(--faint); font-size: 0.76rem }
.alarm { color: var(--flooded); font-weight: 600 }
.holdings { display: flex; justify-content: end; gap: 5px; color: var(--faint); font-size: 0.72rem }
.holdings > span { display: flex; align-items: center; gap: 1px }
.holdings :global(svg) { width: 11px; height: 11px }

@media (width <= 640px) {
  .band { padding-inline: 6px }
  .name, .degrees { font-size: 0.84rem }
  .outlook { grid-column: 1 / -1; font-size: 0.72rem }
  .holdings { display: none }
}
