.in-hand { display: grid; grid-template-columns: 9rem 1fr; gap: 1rem; align-items: center }
.in-hand svg { border-radius: var(--radius); background: #8fc3d6 }

hgroup .outcome { margin-top: 0.3rem; color: var(--foreground) }
.key { font-size: 0.85rem; color: light-dark(#5b2a86, #cfaef0) }

.marks { display: grid; gap: 0.6rem; margin: 0; padding: 0; list-style: none }

.marks li {
  --tone: var(--destructive);
  display: grid;
  grid-template-columns: 3.1rem 1fr;
  gap: 0.15rem 0.7rem;
  margin: 0;
  padding-top: 0.6rem;
  border-top: 1px solid var(--border);
}

.marks .is-good { --tone: var(--success) }
.marks p { font-size: 0.85rem; line-height: 1.35; color: var(--muted-foreground) }

.verdict { display: flex; flex-wrap: wrap; align-items: center; gap: 0.1rem 0.5rem }
.error { margin-left: auto; font-weight: 700; font-variant-numeric: tabular-nums; color: var(--tone) }

.marks svg { grid-row: span 2; fill: none; stroke-linecap: round; stroke-linejoin: round }
.marks circle { fill: var(--muted) }
.wanted { stroke: var(--muted-foreground); stroke-width: 1.2; stroke-dasharray: 3 2 }
.given { stroke: var(--tone); stroke-width: 2.5 }

/* Three buttons only fit one row without their icons, and a sideways phone has no room for two rows. */
.actions { flex-wrap: wrap }
.actions:has(> :nth-child(3)) button { flex: auto; padding-inline: 0.3rem }
.actions:has(> :nth-child(3)) :global(svg) { display: none }

@media (min-width: 46rem) and (max-height: 30rem) {
  .marks { gap: 0.25rem }
  .marks li { padding-top: 0.25rem }
}
