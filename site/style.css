@import "stet/look";

@palette { color: #1f6f6b; gray: warm }

:root {
  --font-heading: "Iowan Old Style", "Palatino Linotype", Palatino, Georgia, serif;
  --sky: light-dark(#dcecea, #1d2f30);
}

@media screen {
  html, body { background: light-dark(#f5efe4, #171412) }
}

.workbench {
  display: grid;
  grid-template-columns: minmax(19rem, 1fr) minmax(0, 2.1fr);
  align-content: start;
  align-items: start;
  gap: 0.9rem;
  max-width: 88rem;
  margin-inline: auto;
  padding: 0.9rem 1.25rem 1.25rem;
}

.workbench > header {
  grid-column: 1 / -1;
  display: flex;
  flex-wrap: wrap;
  align-items: center;
  justify-content: space-between;
  gap: 0.5rem 1rem;
}

.workbench :is(h1, h2, p) { margin: 0 }
.workbench h1 { font-size: 1.65rem }
.workbench h2 { font-size: 1.05rem }
.workbench hgroup p { color: var(--muted-foreground) }

.toy-side, .selected-cam { display: grid; gap: 0.9rem }
.work-side { display: grid; gap: 0.5rem }
.selected-cam { margin: 0; padding: 0 }

.pair { display: grid; grid-template-columns: 1.1fr 1fr; gap: 0.9rem }

.panel {
  display: grid;
  align-content: start;
  gap: 0.6rem;
  min-width: 0;
  padding: 0.8rem 1rem;
  border: 1px solid var(--border);
  border-radius: 0.75rem;
  background: var(--card);
}

.panel > header { display: flex; flex-wrap: wrap; align-items: baseline; gap: 0 0.75rem }

/* A check has the same color on the graph, on the wheel and in the report. */
.check-slope { --mark: light-dark(#c22f1e, #ff8573) }
.check-hollow { --mark: light-dark(#7a3fc0, #c6a0ff) }
.check-peak { --mark: light-dark(#9a5b00, #f5b73d) }
.check-wall { --mark: light-dark(#1f62c4, #82b4ff) }

@media (max-width: 70rem) {
  .pair { grid-template-columns: minmax(0, 1fr) }
}

@media (max-width: 50rem) {
  .workbench { grid-template-columns: minmax(0, 1fr); padding-inline: 0.6rem }

  /* In one column, the graph comes straight after the toy, so that both can be seen at once. */
  .toy-side { display: contents }
  .toy-side > :last-child { order: 1 }
}

@page { margin: 12mm }

/* Only a template is printed. The picture of the toy isn't to scale, and may not be fit to cut. */
@media screen {
  .print-hint { display: none }
}

@media print {
  .workbench { display: block; padding: 0 }
  .workbench > :not(dialog, .print-hint), .workbench:has(dialog) .print-hint { display: none }
}
