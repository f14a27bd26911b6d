figure { display: flex; flex: 1; flex-direction: column; gap: 3px; margin: 0 }
.paper { position: relative; flex: 1; min-height: 90px }
canvas { position: absolute; width: 100%; height: 100% }

figcaption {
  display: flex;
  flex-wrap: wrap;
  gap: 0 11px;
  margin: 0;
  color: var(--faint);
  font-size: 0.74rem;
}

figcaption span::before {
  content: "";
  display: inline-block;
  width: 14px;
  margin-right: 4px;
  border-top: var(--stroke);
  vertical-align: middle;
}

.forecast { --stroke: 3px solid #ffc46b }
.dusted { --stroke: 2px dashed #c9a6ff }
.unaided { --stroke: 2px dotted #7fb4f0 }
.tipping { --stroke: 2px dotted #8fdc84; color: var(--thawed) }
.tipping, .no-tipping { margin-left: auto; cursor: help }

/* Stacked. */
@media (width <= max(62.5em, 1000px)) {
  .paper { min-height: 200px }
}
