.sheet { display: block; max-width: none; background: white; break-inside: avoid }
.sheet + .sheet, .sheets + .sheets { break-before: page }

text { font-size: 3.3px }
.title { font-family: var(--font-heading); font-size: 6px; font-weight: bold }
.caution { fill: #b3261e; font-weight: bold }
.cut { fill: none; stroke: black; stroke-width: 0.3 }
.line { fill: none; stroke: black; stroke-width: 0.18 }
.engraved { fill: none; stroke: black; stroke-width: 0.35; stroke-linejoin: round }
.zero { stroke-width: 0.6 }
.guide { fill: none; stroke: #b5b5b5; stroke-width: 0.15 }

@media screen {
  .ream { display: grid; align-content: start; gap: 1rem }

  .sheets {
    display: grid;
    grid-template-columns: repeat(var(--columns), minmax(0, 1fr));
    align-content: start;
    gap: 0.5rem;
  }

  .sheet {
    width: 100%;
    height: auto;
    padding: 4%;
    box-shadow: 0 1px 6px rgb(0 0 0 / 0.25);
  }

  /* The preview is small, so the cuts are drawn heavier than they print. */
  .cut { stroke-width: 1.5px; vector-effect: non-scaling-stroke }
}
