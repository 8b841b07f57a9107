.stage { padding: 0; gap: 0; background: linear-gradient(var(--sky), var(--card) 85%) }

.scene {
  display: block;
  width: 100%;
  margin-inline: auto;
  cursor: grab;
  user-select: none;
  /* A finger can still scroll the page from here, and cranks by starting sideways. */
  touch-action: pan-y;
}

.scene:active { cursor: grabbing }

.timber rect, .wood, .walnut, .knob, .roller, .rod {
  stroke: #4a2f1a;
  stroke-width: 1.5px;
  stroke-linejoin: round;
  vector-effect: non-scaling-stroke;
}

.back { fill: light-dark(#f6ecdb, #2a221b) }
.timber rect { fill: #c89a62 }
.maple { fill: #efcf9c }
.grain { fill: none; stroke: #dcb478; stroke-width: 0.3 }
.walnut, .rod { fill: #94633a }
.handle { stroke: #6b4425; stroke-linecap: round }
.knob { fill: #f2b84b }
.roller { fill: #4f9a94 }
.pin { fill: #f2b84b }

.base-circle {
  fill: none;
  stroke: #94633a;
  stroke-dasharray: 3 5;
  vector-effect: non-scaling-stroke;
}

.ruler path { fill: none; stroke: var(--muted-foreground) }
.ruler text { fill: var(--muted-foreground); font-size: 11px }

.crank { display: flex; align-items: center; gap: 0.75rem; padding: 0.6rem 1rem 0.9rem }
.crank input { flex: 1; min-width: 0 }
.crank span { width: 2.4rem; text-align: end }

.mark {
  fill: none;
  stroke: var(--mark);
  stroke-width: 5px;
  stroke-linecap: round;
  stroke-linejoin: round;
  vector-effect: non-scaling-stroke;
}

.neck, .neck-ring { --mark: var(--foreground) }
.neck-ring { fill: none; stroke: var(--mark); stroke-width: 2px; vector-effect: non-scaling-stroke }

.cam-name { fill: var(--foreground); font-size: 22px; font-weight: 600 }
.alarm { fill: var(--mark); font-size: 13px; font-weight: 600; text-anchor: end }
.roller.stuck { fill: #d9573f }

@media (max-width: 50rem) {
  .scene { width: clamp(13rem, 30vh, 100%) }
  .crank { padding-block: 0.2rem 0.5rem }
}
