.stage {
  container-type: size;
  display: grid;
  grid-template-columns: 100%;
  place-items: center;
  overflow: clip;
}

/* The globe fills the middle nine tenths of the canvas's height, and so does the list beside it. */
.scene {
  --list-width: 14.6rem;
  --height: min(100cqh, (100cqw - var(--list-width)) * 0.9);
  position: relative;
  width: calc(var(--height) / 0.9 + var(--list-width));
  height: var(--height);
}

canvas {
  position: absolute;
  width: calc(var(--height) / 0.9);
  max-width: none;
  height: 100%;
  cursor: pointer;
}

.beside { position: absolute; inset: 5% 0 5% auto; width: var(--list-width) }

/* Small globe. Here band_list.css has smaller type. */
@container (width < 42rem) {
  .scene { --list-width: 13.2rem }
}

/* Compact, but not Stacked. The sky can run to the window's edge, which leaves the globe a little
   larger. */
@media (max(62.5em, 1000px) < width <= 73.75em) {
  .stage { margin-left: -18px }
}

/* Phone. There isn't the width for rows that are level with a whole globe, so they go under it. */
@media (width <= 40em) {
  .stage { container-type: inline-size; padding-bottom: 10px }
  .scene { --height: min(51cqw, 300px); width: 100%; height: auto }
  canvas { position: static; display: block; height: var(--height); margin-inline: auto }
  .beside { position: static; width: auto; height: 18rem }
}
