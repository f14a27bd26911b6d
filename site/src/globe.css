.stage {
  container-type: size;
  display: grid;
  grid-template-columns: 100%;
  place-items: center;
  overflow: clip;
}

/* The globe fills the middle nine tenths of the canvas's height, and so does the list beside it.
   The list needs a certain height, so in a narrow window it lies over the globe's night side. */
.scene {
  --list-width: 14.2rem;
  --height: min(100cqh, max(400px, (100cqw - var(--list-width)) * 0.9));
  position: relative;
  width: min(100cqw, var(--height) / 0.9 + var(--list-width));
  height: var(--height);
}

canvas {
  position: absolute;
  width: calc(var(--height) / 0.9);
  max-width: none;
  height: 100%;
  cursor: pointer;
}

.beside { position: absolute; inset: 5% 0 5% auto; width: var(--list-width) }

@media (width <= 640px) {
  .stage { margin-left: -10px }
  .scene { --list-width: 9.8rem }
  canvas { left: -26px }
}
