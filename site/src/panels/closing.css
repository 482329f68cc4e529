/* The card lets the camera draw back before it comes. */
.closing { animation: rise 0.5s 1s ease-out backwards }
@keyframes rise { from { opacity: 0; translate: 0 2rem } }

/* It arrives under thumbs that may still be tapping at the pads. */
.arriving { pointer-events: none }

h2 { font-size: 1.7rem; font-weight: 700 }
.count, .reach { color: var(--faded-ink) }
.results { display: flex; flex-wrap: wrap; gap: 0.6rem 2rem }
.goals { flex: 3 1 16rem; margin: 0; padding: 0; list-style: none }
.goals li { display: flex; gap: 0.5rem; align-items: center; margin: 0; min-height: 1.75rem }
.star { font-size: 1.25rem }

.points { display: block; flex: 2 1 11rem; margin: 0 }
.points div { display: flex; justify-content: space-between; align-items: center; min-height: 1.75rem }
.points dd { margin: 0; font-variant-numeric: tabular-nums }
.total { border-top: 1px dashed var(--faded-ink) }
.total > * { color: inherit; font-size: 1.1rem; font-weight: 700 }

@media (width < 36rem) {
  h2 { font-size: 1.4rem }
  .row button { flex: auto; padding-inline: 0.5rem; font-size: 0.9rem }
}

@media (height < 32rem) and (width >= 36rem) {
  .lawn-card.closing { grid-template-columns: 1fr auto; column-gap: 1.5rem; font-size: 0.85rem }
  h2 { font-size: 1.3rem }
  .count, .reach { font-size: inherit }
  .goals, .points { flex-basis: auto }
  .results { flex-wrap: nowrap; column-gap: 1rem }
  .row { grid-area: 1 / 2 / 3; flex-direction: column; align-items: stretch; justify-content: center }
}
