.answers { display: grid; grid-template-columns: 3fr 5fr 4fr; gap: 0.75rem }

.answer {
  min-width: 0;
  display: flex;
  flex-direction: column;
  align-items: start;
  gap: 0.3rem;
  padding: 1rem 1.125rem;
  border: 1px solid color-mix(in srgb, var(--tone) 25%, var(--background));
  border-radius: var(--radius);
  background: color-mix(in srgb, var(--tone) 5%, var(--background));
  overflow-wrap: anywhere;
}

.answer.clear { grid-column: 2 / -1 }
.answer button { margin-top: 0.375rem; box-shadow: inset 0 0 0 1px var(--border) }
.answer button:not(:hover) { background: var(--card) }
h2 { font: 600 0.8125rem var(--font-sans); color: var(--muted-foreground); letter-spacing: 0 }
p { margin: 0 }
.figure { font: 600 1.75rem / 1.15 var(--font-heading); color: var(--tone) }

@media (max-width: 50rem) {
  .answers { grid-template-columns: 1fr }
  .answer.clear { grid-column: auto }
}
