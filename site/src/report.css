ul { display: grid; gap: 2px; margin: 0 -0.4rem; padding: 0; list-style: none }
li { margin: 0 }

li button {
  display: grid;
  grid-template-columns: auto 1fr auto;
  align-items: center;
  gap: 0 0.5rem;
  width: 100%;
  padding: 0.3rem 0.4rem;
  border-radius: 0.4rem;
  text-align: start;
  white-space: normal;
}

li button:hover { background: var(--muted) }
li :global(svg) { color: var(--primary-text) }
.limit { display: inline-block; margin-inline-start: 0.4rem; color: var(--muted-foreground) }
.trouble { grid-column: 2 / -1 }

.failed button { background: color-mix(in srgb, var(--mark) 10%, transparent) }
.failed :global(svg), .failed strong, .trouble { color: var(--mark) }

.verdict {
  display: flex;
  align-items: center;
  justify-content: space-between;
  gap: 0.75rem;
  min-height: 3.9rem;
  padding: 0.5rem 0.75rem;
  border-radius: 0.5rem;
  background: light-dark(#e3f1e4, #1c3023);
}

.verdict.bad { background: light-dark(#fbe7e1, #3a211c) }
.verdict strong { display: block }
.verdict button { flex: none; border: 1px solid var(--input); background: var(--card) }
