.stage { container-type: size; display: grid; place-items: center; min-height: 0; overflow: clip }

/* The globe fills the middle nine tenths of the canvas's height, and so does the list beside it. */
.scene {
  --list-width: 226px;
  --height: min(100cqh, (100cqw - var(--list-width)) * 0.9);
  display: flex;
  height: var(--height);
}

canvas { width: calc(var(--height) / 0.9); max-width: none; height: var(--height); cursor: pointer }
.beside { width: var(--list-width); padding-block: calc(var(--height) * 0.05) }
