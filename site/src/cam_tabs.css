.cams { display: flex; flex-wrap: wrap; align-items: center; gap: 0.2rem 1rem }
.buttons { display: flex; margin-inline-start: auto }
.label { display: flex; align-items: center; gap: 0.3rem; white-space: nowrap }

.smooth :global(svg) { color: var(--primary-text) }
.warned { color: light-dark(#9a5b00, #f5b73d) }
.refused { color: light-dark(#c22f1e, #ff8573) }
