@import "stet/look";

@palette { color: #1f4e8c; gray: warm }

:root {
  --font-heading: Charter, "Iowan Old Style", "Palatino Linotype", Georgia, "Liberation Serif", serif;
  --radius: 0.5rem;
}

/* Each standing has one color, wherever it's drawn. */
.is-released { --tone: light-dark(#1f4e8c, #8db4ea) }
.is-ready { --tone: light-dark(#17724a, #62cf9a) }
.is-blocking { --tone: light-dark(#b3261e, #ff9188) }
.is-held { --tone: light-dark(#6b4aa0, #c3a9ee) }
.is-waiting { --tone: light-dark(#8f5a00, #ecb654) }
.is-estimated { --tone: light-dark(#6b6660, #a9a49d) }
.badge.standing { color: var(--tone); background: color-mix(in srgb, var(--tone) 12%, transparent) }

.code { white-space: nowrap; font-variant-numeric: tabular-nums }
.folio { font: 600 1.0625rem var(--font-heading); white-space: nowrap }
.two-lines { display: grid; gap: 0.2rem; justify-items: start; padding-block: 0.25rem }
.removed { margin-top: 2rem }
.history > li, .removed li { align-items: center; overflow-wrap: anywhere }
.grow { flex: 1 1 14rem }
.preview { max-height: 45vh; overflow-y: auto }
.preview.outdated .folio { text-decoration: line-through; color: var(--muted-foreground) }
dialog.roomy { width: 38rem; max-width: calc(100vw - 2rem) }
dialog.roomy.paired { width: 64rem }
dialog { overflow-wrap: break-word }
.account-link { color: inherit; text-decoration: none; --gap: 0.5rem }
.error-page { display: grid; gap: 1rem; justify-items: center; padding: 15vh 1rem; text-align: center }
.short-form { max-width: 28rem }
.field-pair { display: grid; align-items: start; grid-template-columns: repeat(2, minmax(0, 1fr)); gap: 1rem }
.follows-on { margin: 0; align-self: center; font-size: 0.875rem }

/* Signing in */
.doorway { padding-top: 12vh }
.motif { display: grid; grid-template-columns: 3fr 2fr 6fr 2fr 3fr 2fr; gap: 2px; height: 1.5rem }
.motif i { border-radius: 3px; background: var(--tone) }
.motif .is-waiting { opacity: 0.35 }
.motif .is-blocking { background: repeating-linear-gradient(135deg, var(--tone) 0 2px, transparent 2px 6px) }
.sign-in { width: 100%; max-width: 24rem; margin-inline: auto }
.signed-out { visibility: hidden }
.sign-in-again { width: 26rem; border: 0; background: none; box-shadow: none }
.sign-in-again[open] { display: grid; gap: 1rem }
.sign-in-again > .row { order: -1 }
.sign-in-again::backdrop { background: var(--background) }
fieldset[name=code] { display: contents }

@media screen { .contents { max-height: 80vh } }
@media print { .no-print { display: none !important } }
