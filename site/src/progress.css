h3 { margin: 0 0 -0.4rem; font-size: 0.85rem; color: var(--muted-foreground) }

.stages { display: grid; gap: 0.2rem; margin: 0; padding: 0; list-style: none }
.stages li { display: flex; align-items: center; gap: 0.5rem; min-height: 1.4rem; margin: 0 }

.dots { display: flex; gap: 3px; margin-left: auto }

.dots > span {
  display: grid;
  place-items: center;
  width: 1rem;
  height: 1rem;
  border-radius: 50%;
  background: var(--border);
  color: #fff;
}

.dots :global(svg) { width: 0.7rem; height: 0.7rem; stroke-width: 4 }
.dots > .hit { background: #23864f }
.dots > .miss { background: #c93a2b }

.lesson { font-size: 0.85rem; line-height: 1.35; color: var(--muted-foreground) }
.lesson strong { color: var(--foreground) }
