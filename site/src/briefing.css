.briefing {
  width: clamp(min(430px, 100vw), 37vw, 590px);
  max-width: 100vw;
  padding: clamp(20px, 4vh, 60px) 30px;
}

.briefing::backdrop { background: none; backdrop-filter: none }
h2 { color: var(--sun); font: 500 1.9rem/1.12 var(--font-heading) }
.story { margin-top: 10px; color: var(--text); font-size: 1.02rem; line-height: 1.45 }

ol { display: grid; gap: 13px; margin: 18px 0; padding: 0; list-style: none }

li {
  display: flex;
  gap: 13px;
  margin: 0;
  color: var(--faint);
  font-size: 0.92rem;
  line-height: 1.4;
}

li > :global(svg) { width: 22px; height: 22px; color: var(--sun) }
li b { color: var(--text); font-weight: 600 }
li strong { display: block; color: var(--text); font-size: 1rem }

button {
  position: sticky;
  bottom: 0;
  width: 100%;
  height: 46px;
  font-size: 1.05rem;
  font-weight: 600;
}

details { margin-top: 10px }
