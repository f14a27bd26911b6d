.logbook { width: min(58rem, 94vw); max-width: none }
header { display: flex; align-items: center; justify-content: space-between; margin-bottom: 10px }
h2 { font: 500 1.6rem/1.15 var(--font-heading) }
.logbook :global(.news) { white-space: normal }
