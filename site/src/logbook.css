.logbook { width: min(58rem, 94vw); max-width: none }
header { display: flex; align-items: center; justify-content: space-between; margin-bottom: 10px }
h2 { font: 500 1.6rem/1.15 var(--font-heading) }
.logbook :global(.news) { white-space: normal }

/* The columns' widths are in pixels, so with a large font they have to grow to fit. */
.logbook :global(table) { table-layout: auto }
.logbook :global(th:first-child) { width: 5.25rem }
