.goals {
  display: flex;
  flex: 1;
  flex-wrap: wrap;
  justify-content: center;
  gap: 2px 18px;
  margin: 0;
  padding: 0;
  list-style: none;
}

.goals li {
  display: flex;
  align-items: center;
  gap: 5px;
  margin: 0;
  color: var(--faint);
  font-size: 0.82rem;
}

.goals .met { color: var(--thawed) }

.advisor {
  --tone: var(--sun);
  display: flex;
  align-items: center;
  gap: 10px;
  min-height: 3.7rem;
  padding: 6px 14px;
  border: 1px solid color-mix(in srgb, var(--tone) 35%, transparent);
  border-radius: 14px;
  background: color-mix(in srgb, var(--tone) 9%, var(--space));
}

.urgent { --tone: var(--flooded) }
.advisor > :global(svg) { width: 20px; height: 20px; color: var(--tone) }
.advisor p { flex: 1; font-size: 0.93rem; line-height: 1.3 }

.advisor button {
  border: 1px solid var(--tone);
  background: none;
  color: var(--tone);
  white-space: nowrap;
}

/* Stacked. */
@media (width <= max(62.5em, 1000px)) {
  .goals { flex-basis: 100%; order: 1; justify-content: start; gap: 0 14px }

  /* Here the advice is the top of the bottom bar. */
  .advisor { gap: 8px; min-height: 2.5rem; padding: 5px 10px; border-radius: 14px 14px 0 0 }
}

/* Phone. */
@media (width <= 40em) {
  .advisor p { font-size: 0.84rem; line-height: 1.2 }
}
