.stage { display: grid; gap: 0.25rem; white-space: nowrap }
.steps { display: flex; gap: 2px }
.steps i { width: 0.85rem; height: 4px; border-radius: 2px; background: var(--border) }
.steps i.done { background: var(--muted-foreground) }
