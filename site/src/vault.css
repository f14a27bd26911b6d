.vault {
  grid-area: vault;
  display: grid;
  grid-template-columns: auto auto minmax(240px, 1fr) auto;
  align-items: center;
  gap: 12px clamp(16px, 2.6vw, 48px);
  padding: 10px 14px;
  border: 1px solid var(--line);
  border-radius: 14px;
  background: var(--panel);
}

.census p { margin-bottom: 5px; color: var(--faint); font-size: 0.85rem; line-height: 1.1 }
.census strong { color: var(--frozen); font-size: 1.05rem }
.census .awake { color: var(--sun) }

/* There's a light for each colonist. */
.pods { display: grid; grid: repeat(7, 4px) / auto-flow 4px; gap: 1px }
.pods i { border-radius: 1px; background: #2c4468; transition: background-color 0.8s }
.pods .open { background: var(--sun) }

.stores { display: flex; gap: 10px; line-height: 1.2 }
.stores > div { min-width: 84px }
#food { min-width: 142px }
dt { color: var(--faint); font-size: 0.74rem; font-weight: 400 }
dd { font-size: 1.45rem; font-weight: 600 }
.note { color: var(--faint); font-size: 0.78rem; font-weight: 400 }
.alarm { color: var(--flooded) }

.waking { display: grid; grid-template-columns: 1fr 92px; align-items: center; gap: 4px 10px }
.waking input { width: 100%; min-width: 0 }
.waking p { grid-column: 1 / -1 }
#wake { border: 1px solid #3a4a70; background: #18233b; white-space: nowrap }
.onward { height: 52px; padding-inline: 22px; font-size: 1.05rem; font-weight: 600 }
