svg { position: absolute; inset: 0; width: 100%; height: 100%; overflow: visible }
path { fill: none; vector-effect: non-scaling-stroke }

.grid { stroke: var(--border) }
.area { fill: var(--primary-text); opacity: 0.1 }
.curve { stroke: var(--primary-text); stroke-width: 2.5px; stroke-linejoin: round }
.other { stroke: var(--muted-foreground); stroke-width: 1.5px; opacity: 0.5 }
.pause { stroke: var(--primary-text); stroke-width: 7px; cursor: ns-resize }

.tick, .curve-number, .pause-label, .playhead, .playhead span {
  position: absolute;
  pointer-events: none;
}

.tick { white-space: nowrap; color: var(--muted-foreground); font-size: 0.75rem }
.below { top: calc(100% + 0.6rem); translate: -50% }
.beside { right: calc(100% + 0.75rem); translate: 0 50% }

.curve-number {
  translate: calc(var(--after) * -0.75rem - 100% - 4px) -0.6rem;
  color: var(--muted-foreground);
  font-size: 0.8rem;
  font-weight: 600;
  line-height: 1;
}

.pause-label {
  translate: -50% -0.35rem;
  color: var(--primary-text);
  font-size: 0.8rem;
  font-style: italic;
}

.playhead { inset-block: 0; border-left: 1px solid #b98544 }

.playhead span {
  width: 10px;
  height: 10px;
  translate: calc(-50% - 0.5px) 50%;
  border: 1.5px solid #4a2f1a;
  border-radius: 50%;
  background: #f2b84b;
}

@media (max-width: 40rem) {
  .minor { display: none }
}

.band { fill: var(--mark); opacity: 0.12 }
.mark { stroke: var(--mark); stroke-width: 5px; stroke-linecap: round }
