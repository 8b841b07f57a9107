.panel { gap: 0.4rem }

.setting {
  display: grid;
  grid-template-columns: 8.6rem minmax(0, 1fr) 5.6rem;
  align-items: center;
  gap: 0.6rem;
  line-height: 1.2;
}

.setting small { display: block }
.setting :global(input) { min-width: 0; width: 100% }
small { color: var(--muted-foreground) }
.one-way { margin-top: 0.2rem; font-weight: normal }
.one-way small { display: inline; font-size: inherit }

h3 {
  margin: 0.3rem 0 0;
  padding-top: 0.5rem;
  border-top: 1px solid var(--border);
  color: var(--muted-foreground);
  font: inherit;
  font-weight: 600;
}
