@import "stet/look";

@palette { color: #c8452f; gray: warm }

:root {
  --font-heading: "Iowan Old Style", "Palatino Linotype", Palatino, Georgia, serif;
  --font-size: 16px;
  --radius: 12px;
  --ink: #33293f;
  --faded-ink: #6b6072;
  --paper: #fffaee;
}

main { position: fixed; inset: 0; overflow: clip; color: var(--ink); user-select: none }

h2 { font-family: var(--font-heading) }

.paper { background: var(--paper); border-radius: 16px; box-shadow: 0 3px 14px #23341a38 }

/* A card that lies on the lawn, below the whole yard. */
.lawn-card {
  position: absolute;
  inset: auto 0.75rem max(0.75rem, 3vh);
  display: grid;
  grid-template-columns: minmax(0, 1fr);
  gap: 0.9rem;
  max-width: 42rem;
  max-height: calc(100% - 1.5rem);
  margin-inline: auto;
  padding: 1.2rem clamp(1rem, 3vw, 1.6rem);
  overflow-y: auto;
}

@media (height < 32rem) {
  .lawn-card { gap: 0.4rem; padding-block: 0.7rem }
}

.star { display: inline-flex; color: #b3a995 }
.star.earned { color: #c98a0a }
.star.earned svg { fill: #f9c73d }

@media (prefers-reduced-motion: reduce) {
  main * { animation: none !important }
}
