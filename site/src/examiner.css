.line { display: flex; flex-wrap: wrap; align-items: center; gap: 0.5rem }
.line button { margin-left: auto }

h3 { margin: 0; font-size: 0.85rem; color: var(--muted-foreground) }

.count { display: grid; flex: 1; gap: 0.3rem; margin-right: 0.5rem }
.count h3 { color: var(--foreground) }

.legs { display: flex; gap: 3px }
.legs span { flex: 1; height: 0.5rem; border-radius: 0.25rem; background: var(--border) }
.legs .is-current { box-shadow: inset 0 0 0 1.5px var(--primary-text) }
.legs .is-done { background: var(--primary-text) }

.finding { font-size: 0.85rem; line-height: 1.35 }
