.shop { display: grid; grid-template-columns: 1fr 1fr; gap: 8px }

.offer {
  display: flex;
  flex-direction: column;
  gap: 3px;
  min-width: 0;
  padding: 8px 9px 9px;
  border-radius: 10px;
  background: var(--tile);
}

h3 {
  display: flex;
  align-items: center;
  gap: 6px;
  font: 600 0.92rem var(--font-sans);
  letter-spacing: 0;
}

h3 :global(svg) { width: 15px; height: 15px; color: var(--sun) }
.count { margin-left: auto; color: var(--faint); font-weight: 400 }
p { min-height: 2.5em; color: var(--faint); font-size: 0.77rem; line-height: 1.25 }
.buttons { display: flex; gap: 5px; margin-top: auto }

label { margin-top: 2px; font-size: 0.8rem }

button {
  padding-inline: 8px;
  border: 1px solid var(--button-line);
  background: none;
  font-size: 0.8rem;
  white-space: nowrap;
}

.add { flex: 1; min-width: 0 }
.add:enabled { border-color: #8a6a38; background: rgb(255 180 84 / 0.13); color: var(--sun) }
.add:enabled:hover { background: rgb(255 180 84 / 0.26) }
.add:disabled { border-color: var(--line); color: var(--faint); opacity: 0.8 }
.remove:enabled:hover { background: var(--line) }

/* Phone. */
@media (width <= 40em) {
  button { height: auto; min-height: 2.4rem; padding-inline: 5px; line-height: 1.1 }
  .add { white-space: normal }
  label { min-height: 2rem; align-content: center }
}

/* Narrow. */
@media (width < 22.5em) {
  .shop { grid-template-columns: 100% }
}
