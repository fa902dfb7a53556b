/* The drawing is of dusk, so it has the same colors in light and dark. */
.skyline {
  --wall: #e3cfa8;
  --ink: #3d2f1a;
  --shaft-width: 2.75rem;
  position: relative;
  overflow: hidden;
  padding: 1.25rem .75rem 0;
  border-block-end: 6px solid #2b2440;
  border-radius: var(--radius);
  background: linear-gradient(#16304f, #45507e 55%, #d98a63);
  print-color-adjust: exact;
}

.horizon { position: absolute; inset: auto 0 0; width: 100%; height: 5rem; fill: #2b2440; opacity: .7 }
.tower { position: relative; max-width: 15.5rem; margin-inline: auto }
.roof { display: block; width: 100%; height: 2rem; fill: #bda67c }

.floors {
  display: grid;
  grid-template-columns: auto minmax(0, 1fr) auto;
  margin: 0;
  padding: 0;
  padding-inline-end: var(--shaft-width);
  border-block-start: 5px solid #bda67c;
  background: var(--wall);
  color: var(--ink);
  font-size: .75rem;
  font-variant-numeric: tabular-nums;
  list-style: none;
}

.floors li {
  display: grid;
  grid-column: 1 / -1;
  grid-template-columns: subgrid;
  align-items: center;
  gap: .5rem;
  margin: 0;
  padding: .35rem .5rem;
  border-block-end: 2px solid #cdb68b;
}

.level { text-align: center; opacity: .8 }
.amount { font-weight: 700; text-align: end; white-space: nowrap }
.windows { display: flex; flex-wrap: wrap; gap: .25rem }

.window {
  flex: 1 0 1.9rem;
  padding: .3rem .1rem .15rem;
  border-radius: .7rem .7rem 2px 2px;
  background: #55627f;
  color: #fff;
  font-size: .6875rem;
  text-align: center;
  transition: background-color .6s;
}

.window.unpaid { background: #232a3d; color: #d5d9e6 }
.window.paid, .window.own { background: var(--lit); color: var(--ink); box-shadow: 0 0 .5rem #ffd66e }
.window.own { font-weight: 700 }
.window.part_paid { background: linear-gradient(to top, #a8751a 45%, #232a3d 45%) }

/* The borders leave room for the car, which is centered on its position. */
.shaft {
  position: absolute;
  inset-block: calc(2rem + 5px) 0;
  inset-inline-end: 0;
  width: var(--shaft-width);
  border-block: 1rem solid #232a3d;
  background: linear-gradient(#8a93ad, #8a93ad) center / 1px 100% no-repeat #232a3d;
}

.car {
  position: absolute;
  inset-inline: 3px;
  translate: 0 50%;
  border-radius: 3px;
  background: var(--lit);
  color: var(--ink);
  font-size: .6875rem;
  font-weight: 700;
  line-height: 1.75rem;
  text-align: center;
}

@media (prefers-reduced-motion: no-preference) { .car { transition: bottom 1.2s ease-in-out } }
