.picker { display: grid; grid-template-columns: 5.5rem auto; gap: 0.1rem 0.5rem; justify-content: start }

/* A phone would zoom in on a field with smaller type. */
input { width: 100%; font-size: 1rem; font-variant-numeric: tabular-nums; user-select: text }

/* The message has its room even while it's empty, so that nothing moves under a finger. */
[role="alert"] { grid-column: 1 / 3; width: 0; min-height: 1.1rem; margin: 0; font-size: 0.8rem; line-height: 1.1rem; white-space: nowrap }
