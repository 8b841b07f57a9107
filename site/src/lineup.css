.lineup { display: block; width: 100%; max-width: 30rem; margin: 0.2rem auto 0.6rem }

.timber rect, .edge-on, .rod, .roller, .knob {
  stroke: #4a2f1a;
  stroke-width: 1px;
  vector-effect: non-scaling-stroke;
}

.back { fill: light-dark(#f6ecdb, #2a221b) }
.spotlight { fill: var(--primary-text); opacity: 0.2 }
.timber rect { fill: #c89a62 }
.axle { fill: none; stroke: #94633a; stroke-width: 12; stroke-linejoin: round }
.edge-on { fill: #efcf9c }
.rod { fill: #94633a }
.roller { fill: #4f9a94 }
.knob { fill: #f2b84b }
text { fill: var(--foreground); font-size: 42px; font-weight: 600 }
