.heading { display: grid; gap: 0.75rem }
.answer { display: grid; gap: 0.4rem; align-content: start; min-height: 6.4rem }
.answer .row { --gap: 0.4rem }
strong { white-space: nowrap }
h2 { font-size: clamp(1.4rem, 2.4vw, 2rem); line-height: 1.15 }

.balance { display: grid; grid-template-columns: repeat(4, 1fr); gap: 0.75rem 0; margin: 0 }
.balance div { position: relative; text-align: center }
.balance dt { color: var(--muted-foreground); font-size: 0.8rem; font-weight: 400 }
.balance dd { margin: 0; font: 600 1.35rem var(--font-heading); font-variant-numeric: lining-nums }

.balance div + div::before {
  content: "+";
  position: absolute;
  inset: auto auto 0 0;
  translate: -50%;
  color: var(--muted-foreground);
  font: 1.35rem var(--font-heading);
}

.balance div.lost::before { content: "=" }

.own-inflow { display: flex; flex-wrap: wrap; gap: 0 0.6rem; justify-content: center; align-items: baseline; margin: 0 }
.own-inflow { padding: 0.5rem 1rem; border-radius: 10px; background: var(--paper) }
.own-inflow dt { color: var(--muted-foreground); font-weight: 400 }
.own-inflow dd { margin: 0 }
.own-inflow .volume { font: 600 1.35rem var(--font-heading); font-variant-numeric: lining-nums }

/* The buttons share a line with the badges, and stay put as the answer changes. */
@media (min-width: 78rem) {
  .heading > :global(*) { grid-area: 1 / 1 }
  .heading > :global(.controls) { place-self: start end }
  .answer .row { min-height: 2rem; margin-right: 21rem }
}

@media (max-width: 40rem) {
  .balance { grid-template-columns: 1fr; gap: 0.15rem }
  .balance div { display: flex; justify-content: space-between; align-items: baseline; padding-left: 1.4rem }
  .balance div + div::before { translate: none }
  .balance dd { font-size: 1.15rem }
}
