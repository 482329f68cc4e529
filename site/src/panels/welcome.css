/* The camera keeps the yard clear of the title and the card, so screen.stet has to know their heights. */
.title { position: absolute; inset: 4vh 1rem auto; text-align: center }
h1 { width: fit-content; margin-inline: auto }
h1 { font-size: clamp(2rem, min(10vw, 10vh), 5.5rem); font-style: italic; font-weight: 700; line-height: 1.15 }
.title p { color: inherit; font-size: clamp(0.95rem, 2vw, 1.2rem); text-wrap: balance }

.lawn-card :global([role="tablist"]) { gap: 0 }
.lawn-card :global([role="tab"]) { flex: 1; height: auto; padding: 0.2rem 0 0.5rem }
.lawn-card :global([role="tabpanel"]) { margin: 0; padding: 0 }
.day { display: grid; gap: 0.15rem; justify-items: center }
.stars { display: flex }

.forecast { display: grid; grid-template-columns: 1fr auto; column-gap: 1rem; align-items: center }
.aims { display: flex; flex-wrap: wrap; column-gap: 1.5rem; grid-column: 1 / 3; font-size: 0.9rem; line-height: 1.25rem }
.streets { grid-column: 1 / 3; margin-top: 0.9rem }
.forecast h2 { font-size: 1.45rem; font-weight: 700 }
.forecast button { min-height: 3rem; padding-inline: clamp(1.4rem, 4vw, 2.6rem); font-size: 1.15rem }

.moves { display: flex; gap: 0.5rem; margin: 0; padding: 0; list-style: none; font-size: 0.9rem }
.moves li { flex: 1; margin: 0; padding: 0.45rem 0.7rem; border-radius: 10px; background: #f4ead3 }
.moves b { display: flex; gap: 0.35rem; align-items: center; min-height: 1.5rem }
kbd { border-color: #cbbd9f; border-radius: 5px; background: white; color: var(--ink) }

/* Six tabs have to fit across a phone. */
@media (width < 36rem) {
  .stars { font-size: 0.75rem }
}

@media (pointer: coarse) {
  kbd { display: none }
}

@media (height < 32rem) {
  .title p, .lawn-card .moves { display: none }
}

/* A low screen has no room for another row, so the choice of street goes beside Start. */
@media (height < 32rem) and (width >= 36rem) {
  .forecast:has(.streets) { grid-template-columns: 1fr auto auto }
  .forecast:has(.streets) h2 { font-size: 1.2rem }
  .forecast:has(.streets) p { margin: 0; font-size: 0.8rem; line-height: 1.2 }
  .streets { grid-area: 1 / 2; align-self: start; margin: 0.5rem 0 0 }
  .forecast:has(.streets) > button { grid-area: 1 / 3; align-self: start }
  .forecast:has(.streets) .aims { grid-column: 1 / 4 }
}
