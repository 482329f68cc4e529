.dashboard { position: absolute; top: 0.75rem; left: 0.75rem; padding: 0.5rem 1rem 0.7rem }
dl { display: flex; gap: 1.2rem; margin: 0 }
dt { display: flex; gap: 0.3em; align-items: center; font-size: 0.75rem; color: var(--faded-ink) }
dd { margin: 0; font: 700 1.4rem/1.3 var(--font-heading); font-variant-numeric: lining-nums tabular-nums }
dt, dd { white-space: nowrap }
.rain-clock, .wind { width: 5rem }
.urgent dd { color: var(--primary) }
.notes { display: flex; gap: 0.5rem; justify-content: space-between; font-size: 0.75rem; line-height: 1rem; white-space: nowrap }
.lull { font-variant-numeric: tabular-nums }
.target { display: inline-flex; gap: 0.3em; align-items: center }
.target .star { color: #c98a0a }
progress { display: block; width: 100%; height: 0.3rem; margin-top: 0.25rem }

@media (width < 36rem) {
  .dashboard { right: 0.75rem }
  dl { gap: 0.5rem; justify-content: space-between }
  dd { font-size: 1.2rem }
  .rain-clock, .wind { width: 4.2rem }
}

/* On a low screen, the icons stand in for the labels, to leave the sky clear for the hero. */
@media (height < 32rem) {
  .dashboard { top: 0.4rem; padding: 0.15rem 0.8rem 0.4rem }
  dl div { display: flex; gap: 0.1rem }
  dt { gap: 0; font-size: 0 }
  dt :global(svg) { width: 1rem; height: 1rem; margin-right: 0.2rem }
  dd { font-size: 1.05rem }
}
