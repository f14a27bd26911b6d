.panel {
  grid-area: band;
  display: flex;
  flex-direction: column;
  gap: 9px;
  padding: 12px 14px 14px;
  border: 1px solid var(--line);
  border-radius: 14px;
  background: var(--panel);
}

header { display: flex; flex-wrap: wrap; align-items: baseline; gap: 0 10px }
h2 { font-size: 1.35rem; font-weight: 500 }
.span, #reading { color: var(--faint); font-size: 0.8rem }
#reading { margin-left: auto }
#reading strong { margin-right: 3px; color: var(--tone); font-size: 1.3rem }

.balance { display: flex; justify-content: space-between; gap: 8px; line-height: 1.25 }
.balance > :last-child { padding-left: 14px; border-left: 1px solid var(--line) }
dt { color: var(--faint); font-size: 0.74rem; font-weight: 400 }
dd { font-size: 0.95rem; font-weight: 600 }
