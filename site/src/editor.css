.plot {
  position: relative;
  height: clamp(13rem, 32vh, 24rem);
  margin: 0.6rem 0.9rem 1.6rem 2.8rem;
  cursor: crosshair;
  touch-action: none;
  user-select: none;
}

.dot {
  position: absolute;
  width: 18px;
  height: 18px;
  min-height: 0;
  padding: 0;
  translate: -50% 50%;
  border: 2.5px solid var(--primary-text);
  border-radius: 50%;
  background: var(--card);
  cursor: grab;
}

/* A dot is as easy to catch as it is in drag.stet, even where it hangs over the graph's edge. */
.dot::after { content: ""; position: absolute; inset: -9px; border-radius: 50% }
.dot.selected { background: var(--primary-text) }
.twin { left: 100%; border-style: dotted }

.keys {
  position: absolute;
  inset: 0.3rem 0.6rem auto auto;
  color: var(--muted-foreground);
  pointer-events: none;
}

.plot:not(:has(.dot:focus-visible)) .keys { display: none }

.fields { display: flex; flex-wrap: wrap; align-items: center; gap: 0.4rem 1rem }
.fields strong { min-width: 3.6rem }
.fields label { display: flex; align-items: center; gap: 0.4rem; font-weight: normal }
.fields :global(.input) { width: 6rem }
.actions { display: flex; flex-wrap: wrap; margin-inline-start: auto }

@media (max-width: 40rem) {
  .fields strong { width: 100% }
  .actions { margin-inline: -0.5rem }
}
