/* A finger can still scroll the page up and down over the chart. */
.brush { position: absolute; inset: 0; cursor: crosshair; touch-action: pan-y }

.band {
  position: absolute;
  inset-block: calc(1.55rem - 5px) 0;
  box-sizing: border-box;
  border: 1px solid color-mix(in srgb, var(--period) 40%, transparent);
  border-top: 4px solid var(--period);
  border-radius: 3px;
  background: color-mix(in srgb, var(--period) 9%, transparent);
  pointer-events: none;
}

.cursor {
  position: absolute;
  z-index: 1;
  inset-block: 0;
  width: 1px;
  background: var(--foreground);
  pointer-events: none;
}

.cursor span {
  position: absolute;
  translate: -50%;
  padding: 0 0.35rem;
  border-radius: 3px;
  background: var(--foreground);
  color: var(--paper);
  font-size: 0.75rem;
}

.slider { margin: -0.9rem -16px -0.3rem; --primary: var(--period) }
.slider :global(input) { accent-color: var(--period) }
