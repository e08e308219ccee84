.order { list-style: none; margin: 0; padding: 0; display: grid; gap: 0.375rem }

.entry {
  flex: 1;
  min-width: 0;
  display: grid;
  grid-template-columns: 6.75rem minmax(0, 1fr) 6.5rem 7rem 7.75rem 6.75rem;
  align-items: center;
  gap: 0.5rem 0.875rem;
}

.pages { font: 600 1.0625rem var(--font-heading); color: var(--tone); white-space: nowrap }
.is-waiting .pages, .is-estimated .pages { font-weight: 400; color: var(--muted-foreground) }
.about { display: grid; gap: 0.125rem; overflow-wrap: anywhere }
.about strong { font-weight: 600 }
.note { font-style: italic }
.buttons { display: flex; justify-content: end; gap: 0.25rem }

@media (max-width: 60rem) {
  .entry { grid-template-columns: auto 1fr auto }
  .pages { grid-area: 1 / 1 }
  .where { grid-area: 1 / 2 / 2 / 4; justify-self: end }
  .about { grid-column: 1 / -1 }
}
