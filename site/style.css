@import "stet/look";

@palette { color: #1f4e8c; gray: warm }

:root {
  --font-heading: Charter, "Iowan Old Style", "Palatino Linotype", Georgia, "Liberation Serif", serif;
  --radius: 0.5rem;
}

.account-link { color: inherit; text-decoration: none; --gap: 0.5rem }
.short-form { max-width: 28rem }
.field-pair { display: grid; grid-template-columns: repeat(2, minmax(0, 1fr)); gap: 1rem }

/* Signing in */
.doorway { padding-top: 12vh }
.sign-in { width: 100%; max-width: 24rem; margin-inline: auto }
.signed-out { visibility: hidden }
.sign-in-again { width: 26rem; border: 0; background: none; box-shadow: none }
.sign-in-again[open] { display: grid; gap: 1rem }
.sign-in-again > .row { order: -1 }
.sign-in-again::backdrop { background: var(--background) }
fieldset[name=code] { display: contents }
