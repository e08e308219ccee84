.orders, .order { list-style: none; margin: 0; padding: 0; display: grid; gap: 0.375rem }

.order > :global(li) {
  display: flex;
  align-items: center;
  gap: 0.375rem;
  min-width: 0;
  margin: 0;
  padding: 0.55rem 0.625rem 0.55rem 0.375rem;
  border: 1px solid var(--border);
  border-radius: var(--radius);
  background: var(--card);
}

.order > :global(li:has(.is-released)) { background: var(--muted); border-color: transparent }

.order > :global(li:has(.is-blocking)) {
  border-color: var(--destructive);
  background: color-mix(in srgb, var(--destructive) 4%, var(--card));
}

.lock { flex: none; width: 2rem; display: grid; place-items: center; color: var(--muted-foreground) }

.entry {
  flex: 1;
  min-width: 0;
  display: grid;
  grid-template-columns: 6.75rem minmax(0, 1fr) 6.5rem 7rem 7.75rem 6.75rem;
  align-items: center;
  gap: 0.5rem 0.875rem;
}

.pages { font: 600 1.0625rem var(--font-heading); color: var(--tone); white-space: nowrap }
.is-held .pages, .is-waiting .pages, .is-estimated .pages { font-weight: 400; color: var(--muted-foreground) }
.about { display: grid; gap: 0.125rem; overflow-wrap: anywhere }
.about strong { font-weight: 600 }
.note { font-style: italic }
.buttons { display: flex; justify-content: end; gap: 0.25rem }

@media (max-width: 60rem) {
  .entry { grid-template-columns: auto 1fr auto }
  .pages { grid-area: 1 / 1 }
  .where { grid-area: 1 / 2 / 2 / 4; justify-self: end }
  .about { grid-column: 1 / -1 }
}
