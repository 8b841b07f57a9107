@media screen {
  /* It isn't centered, since a press that finishes the cut's width can change its height, and the
     button would move from under the pointer. */
  .cutting { width: min(56rem, 100vw - 1.5rem); max-width: none; margin-top: 1rem }
  .layout { display: grid; grid-template-columns: minmax(0, 1.2fr) minmax(0, 1fr); gap: 1.75rem }
}

@media screen and (max-width: 50rem) {
  .layout { grid-template-columns: minmax(0, 1fr) }
  .instructions { order: -1 }
}

.instructions { display: grid; align-content: start; gap: 0.9rem }
.instructions h2 { font-family: var(--font-heading); font-size: 1.5rem }
ol { display: grid; gap: 0.5rem; margin: 0 }
ul { margin: 0.2rem 0 0; padding: 0; list-style: none }
ul li { margin: 0 }

.machine { align-items: end; padding-top: 0.9rem; border-top: 1px solid var(--border) }
.machine label { width: 6rem }
.machine :global(input) { min-width: 0; width: 100% }

@media print {
  .cutting { width: auto; max-width: none; margin: 0; padding: 0; border: 0 }
  .instructions { display: none }
}
