.toys { display: grid; grid-template-columns: 1fr 1fr; gap: 0.4rem }

button {
  display: flex;
  align-items: center;
  justify-content: start;
  gap: 0.5rem;
  padding: 0.35rem 0.5rem;
  border: 1px solid var(--border);
  border-radius: 0.5rem;
  line-height: 1.2;
  text-align: start;
  white-space: normal;
}

button:hover { background: var(--muted) }
button[aria-current="true"] { border-color: var(--primary-text); background: var(--sky) }
small { display: block; color: var(--muted-foreground) }

svg { flex: none; width: 2.6rem; height: 2.6rem; overflow: visible }
path { fill: #efcf9c; stroke: #4a2f1a; vector-effect: non-scaling-stroke }
circle { fill: #6b4425 }
