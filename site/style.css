@import "stet/look";

/* Nile blue on limestone, with the amber of a lit window for money that neighbors have covered. */
@palette { color: #14617a; gray: warm }

:root {
  --radius: 10px;
  --font-heading: Georgia, "Noto Naskh Arabic", "Liberation Serif", serif;
}

.main-and-side { display: grid; gap: 1.5rem; align-items: start; grid-template-columns: minmax(0, 1fr) }
@media (min-width: 56rem) { .main-and-side { grid-template-columns: minmax(0, 1fr) 22rem } }

.large-icon { width: 2.5rem; height: 2.5rem; color: var(--primary-text) }
.pair { display: grid; grid-template-columns: repeat(2, minmax(0, 1fr)); gap: 1rem }
.form-dialog { width: 28rem }
.form-dialog > h2 { margin-block-end: 1rem }

.sign-in { width: 100%; max-width: 24rem; margin-inline: auto }
.signed-out { visibility: hidden }
.sign-in-again { width: 26rem; border: 0; background: none; box-shadow: none }
.sign-in-again[open] { display: grid; gap: 1rem }
.sign-in-again > .row { order: -1 }
.sign-in-again::backdrop { background: var(--background) }
fieldset[name=code] { display: contents }
