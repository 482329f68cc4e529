/* The card lets the camera draw back before it comes. */
.closing { animation: rise 0.5s 1s ease-out backwards }
@keyframes rise { from { opacity: 0; translate: 0 2rem } }

/* It arrives under thumbs that may still be tapping at the pads. */
.arriving { pointer-events: none }

h2 { font-size: 1.7rem; font-weight: 700 }
.count, .reach { color: var(--faded-ink) }
.results { display: flex; flex-wrap: wrap; gap: 0.6rem 2rem }
.goals { flex: 3 1 16rem; margin: 0; padding: 0; list-style: none }
.goals li { display: flex; gap: 0.5rem; align-items: center; margin: 0; min-height: 1.75rem }
.star { font-size: 1.25rem }

.points { display: block; flex: 2 1 11rem; margin: 0 }
.points div { display: flex; justify-content: space-between; align-items: center; min-height: 1.75rem }
.points dd { margin: 0; font-variant-numeric: tabular-nums }
.total { border-top: 1px dashed var(--faded-ink) }
.total > * { color: inherit; font-size: 1.1rem; font-weight: 700 }

.clock { display: flex; gap: 2rem; margin: 0 }
.clock div { display: flex; gap: 0.5rem; align-items: baseline }
.clock dd { margin: 0; font: 700 1.4rem/1.3 var(--font-heading); white-space: nowrap }

@media (width < 36rem) {
  h2 { font-size: 1.4rem }
  .row button { flex: auto; padding-inline: 0.5rem; font-size: 0.9rem }
}

/* On all but the tallest phones, the card gives up room, so that the wash can be seen larger. See screen.stet. */
@media (width < 36rem) and (height < 52rem) {
  .lawn-card.closing { gap: 0.5rem; padding-block: 0.7rem; font-size: 0.85rem; line-height: 1.3 }
  h2 { font-size: 1.2rem }
  .count, .reach { margin: 0; font-size: inherit; line-height: inherit }
  .results { row-gap: 0.2rem }
  .goals li { min-height: 1.3rem }
  .star { font-size: 1rem }
  .points { display: flex; flex-basis: 100%; justify-content: space-between }
  .points div { display: block; border: none }
  .points dt, .points dd { font-size: inherit }
}

@media (height < 32rem) and (width >= 36rem) {
  .lawn-card.closing { grid-template-columns: 1fr auto; column-gap: 1.5rem; font-size: 0.85rem }
  h2 { font-size: 1.3rem }
  .count, .reach { font-size: inherit }
  .goals, .points { flex-basis: auto }
  .results { flex-wrap: nowrap; column-gap: 1rem }
  .row { grid-area: 1 / 2 / 3; flex-direction: column; align-items: stretch; justify-content: center }
}

/* Between gardens the card keeps off where the pads were, however long thumbs go on tapping there. */
@media (any-pointer: coarse) {
  .lawn-card.between { left: 12rem; right: 8rem }
}

@media (width < 36rem) and (orientation: portrait) {
  .lawn-card.between { inset: auto 0.75rem 8rem }
}

@media (height < 32rem) {
  .between h2 { font-size: 1.05rem }
  .clock { flex-wrap: wrap; gap: 0 1rem }
}
