.strip { display: flex; gap: 2px; height: 3.25rem; print-color-adjust: exact }
.strip.small { height: 1.125rem }
.strip.crowded { gap: 1px }

.block, .swatch { border-radius: 3px; background: var(--tone); color: var(--background) }
.block { flex-basis: 0; min-width: 0; container-type: inline-size; display: flex; align-items: end }

/* Final pages are solid, firm counts that can't be numbered yet are pale, and estimates are hatched. */
.block.is-waiting, .is-waiting .swatch {
  color: var(--foreground);
  background: light-dark(#f3d494, #6e5318);
}

.block.is-held, .is-held .swatch { color: var(--foreground); background: light-dark(#d9cbf0, #4d3a70) }

.block.is-blocking, .block.is-estimated, .is-blocking .swatch, .is-estimated .swatch {
  color: var(--foreground);
  box-shadow: inset 0 0 0 1.5px var(--tone);
  background: repeating-linear-gradient(
    135deg,
    color-mix(in srgb, var(--tone) 28%, var(--background)) 0 4px,
    color-mix(in srgb, var(--tone) 10%, var(--background)) 4px 8px
  );
}

.start { padding: 0.2rem 0.35rem; font-size: 0.75rem; font-weight: 600 }
@container (max-width: 2.75rem) { .start { display: none } }

.legend { display: flex; flex-wrap: wrap; gap: 0.25rem 1.25rem; margin: 0.5rem 0 0; padding: 0; font-size: 0.8125rem }
.legend li { display: flex; align-items: center; gap: 0.35rem; margin: 0 }
.swatch { width: 0.8rem; height: 0.8rem; print-color-adjust: exact }
