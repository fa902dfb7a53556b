@import "stet/look";

/* Nile blue on limestone, with the amber of a lit window for money that neighbors have covered. */
@palette { color: #14617a; gray: warm }

:root {
  --radius: 10px;
  --lit: #ffcf5c;
  --covered: #e0a024;
  --font-heading: Georgia, "Noto Naskh Arabic", "Liberation Serif", serif;
}

.stats dd { font-family: var(--font-sans); font-weight: 600 }
:is(.card, form, .stack) > p, .progress p { margin-block: 0; max-width: none }

.main-and-side {
  display: grid;
  gap: 1.5rem;
  align-items: start;
  grid-template-columns: minmax(0, 1fr);
}
@media (min-width: 56rem) { .main-and-side { grid-template-columns: minmax(0, 1fr) 22rem } }

/* Spacing out Arabic would break the joins between its letters. */
:lang(ar) { letter-spacing: 0 }

.large-icon { width: 2.5rem; height: 2.5rem; color: var(--primary-text) }
.pair { display: grid; grid-template-columns: repeat(2, minmax(0, 1fr)); gap: 1rem }
.form-dialog { width: 28rem }
.form-dialog > h2 { margin-block-end: 1rem }

.sections { --gap: 1.5rem }
.sections > * { --gap: 1rem }
.description {
  white-space: pre-line;
  overflow-wrap: anywhere;
  padding-block-start: 1rem;
  border-block-start: 1px solid var(--border);
}
.division > p { font-size: .875rem }

/* Repairs */
.repair-title {
  display: flex;
  flex: 1 1 18rem;
  gap: .875rem;
  align-items: center;
  min-width: 0;
  overflow-wrap: anywhere;
}
.repair-title .row { --gap: .25rem .875rem; margin-block-start: .25rem; font-size: .875rem }
.work-tile {
  display: grid;
  flex: none;
  place-items: center;
  width: 2.75rem;
  height: 2.75rem;
  border-radius: var(--radius);
  color: var(--primary-text);
  background: color-mix(in srgb, var(--primary) 12%, transparent);
}
.work-tile svg { width: 1.375rem; height: 1.375rem }
.repair-cards {
  display: grid;
  gap: 1.25rem;
  grid-template-columns: repeat(auto-fit, minmax(min(100%, 21rem), 1fr));
  margin-block-start: 2rem;
}
.repair-card { position: relative; display: flex; flex-direction: column; margin: 0 }
.repair-card .repair-title { flex: none }
.repair-card:hover { border-color: var(--primary) }
.repair-card h2 a { color: inherit; text-decoration: none }
.repair-card h2 a::after { content: ""; position: absolute; inset: 0 }
.your-part { display: flex; flex-wrap: wrap; gap: .25rem 1rem; font-weight: 500 }
.past li { align-items: center }
.past .your-part { flex: none; margin: 0 }
.repair-card .your-part {
  margin-block-start: auto;
  padding-block-start: .875rem;
  border-block-start: 1px solid var(--border);
}

/* The bar of money, and the figures that explain it */
.progress { display: grid; gap: .5rem }
.headline { color: var(--muted-foreground) }
.headline strong {
  margin-inline-end: .2rem;
  font-size: 1.75rem;
  letter-spacing: -.02em;
  color: var(--foreground);
}
.meter {
  display: flex;
  height: .75rem;
  overflow: hidden;
  border-radius: 1rem;
  background: var(--muted);
}
.meter > span { transition: width .6s }
.meter-caption {
  display: flex;
  flex-wrap: wrap;
  justify-content: space-between;
  gap: 0 1rem;
  font-size: .8125rem;
  color: var(--muted-foreground);
}
.swatch {
  display: inline-block;
  width: .625rem;
  height: .625rem;
  margin-inline-end: .375rem;
  border-radius: 3px;
}
:is(.meter > *, .swatch).shares { background: var(--primary) }
:is(.meter > *, .swatch).covered { background: var(--covered) }
:is(.meter > *, .swatch).offered {
  background: repeating-linear-gradient(-45deg, var(--covered) 0 2px, transparent 2px 5px);
}
:is(.meter > *, .swatch).returned { background: var(--success) }
.swatch.awaited { background: var(--muted); outline: 1px solid var(--border) }
.figures {
  display: grid;
  gap: 1rem;
  margin: 0;
  grid-template-columns: repeat(auto-fit, minmax(8.5rem, 1fr));
}
.figures dt { font-size: .8125rem; font-weight: 400; color: var(--muted-foreground) }
.figures dd { margin: 0; font-size: 1.125rem; font-weight: 600; font-variant-numeric: tabular-nums }

/* The new shares come before the buttons on a phone, and go beside them where there's room. */
.revising { max-width: none }
@media (min-width: 56rem) {
  .revising { grid-template-rows: auto auto 1fr }
  .revising > aside { grid-area: 1 / 2 / span 3 }
}

/* A resident's own account */
.owing dd { color: var(--destructive) }
.part { --gap: .625rem; padding-block-start: 1rem; border-block-start: 1px solid var(--border) }
.how-to-pay {
  display: flex;
  gap: .75rem;
  padding: .875rem 1rem;
  border-radius: var(--radius);
  background: var(--muted);
}
.how-to-pay svg { flex: none; margin-block-start: .2rem; color: var(--primary-text) }
.how-to-pay p { white-space: pre-line; overflow-wrap: anywhere }
.offer-form { display: flex; flex-flow: row wrap; gap: .5rem; align-items: start }
.offer-form > button { margin-block-start: 1.65rem }

/* Tables */
.table-tools > :first-child { flex: 1 1 10rem }
.two-lines { display: inline-grid; line-height: 1.35 }
.two-lines small:not(.danger) { color: var(--muted-foreground); font-weight: 400 }
.items { gap: .25rem; padding-block: .375rem }
.accounts button.ghost { color: var(--muted-foreground) }
.record-buttons { display: inline-grid; gap: .25rem; padding-block: .25rem }
.badges { display: inline-flex; flex-wrap: wrap; gap: .25rem; padding-block: .25rem }
.badges .badge { height: auto; max-width: 100%; white-space: normal }
.badges button { min-height: 0; padding: 0; line-height: 0 }
.abroad { color: var(--primary-text); font-size: .8125rem; white-space: nowrap }
.abroad svg, .books hgroup svg {
  display: inline;
  width: 1em;
  height: 1em;
  margin-inline-end: .2rem;
  vertical-align: -.125em;
}
.so-far { grid-template-columns: repeat(3, auto) }
.so-far, .boxed {
  padding: .75rem 1rem;
  border-radius: var(--radius);
  background: var(--muted);
}

/* On a phone, figures go one to a line, with the label first. */
@media (max-width: 36rem) {
  .figures:not(.so-far), dl.stats { grid-template-columns: 1fr; gap: .5rem }
  .figures:not(.so-far) > div, dl.stats > div {
    display: flex;
    flex-direction: row;
    justify-content: space-between;
    align-items: baseline;
    gap: 1rem;
  }
  dl.stats dd { font-size: 1.25rem }
  .figures dt { font-size: .875rem }
  .figures dd { font-size: 1rem }
  .past li { flex-wrap: wrap; row-gap: .25rem }
  .past .your-part { order: 1; flex-basis: 100%; padding-inline-start: 3.5rem }
  .offer-form > div { flex: 1 1 8rem }
}

/* Signing in */
.corner { position: absolute; inset-block-start: .5rem; inset-inline-end: .5rem }
.bare { padding-block-start: 3.5rem; max-width: 56rem; min-height: 100dvh; align-content: center }
.bare > h1 { text-align: center }
.welcome { display: grid; gap: 3rem; align-items: center }
.welcome h1 { font-size: 2.125rem; line-height: 1.15 }
/* Numbers on the made-up tower could be taken for a list of neighbors who haven't paid. */
.welcome .skyline .floors .windows .window { color: transparent }
.welcome .sign-in { max-width: none }
@media (min-width: 48rem) { .welcome { grid-template-columns: 1fr 1fr } }
.sign-in { width: 100%; max-width: 24rem; margin-inline: auto }
.signed-out { visibility: hidden }
.sign-in-again { width: 26rem; border: 0; background: none; box-shadow: none }
.sign-in-again[open] { display: grid; gap: 1rem }
.sign-in-again > .row { order: -1 }
.sign-in-again::backdrop { background: var(--background) }
fieldset[name=code] { display: contents }
