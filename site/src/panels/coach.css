.coach {
  position: absolute;
  inset: auto 0.75rem 0.75rem;
  display: flex;
  justify-content: center;
  pointer-events: none;
}

p { margin: 0; padding: 0.45rem 1.1rem; text-align: center; text-wrap: balance }
.urgent { background: var(--primary); color: white; font-size: 1.3rem; font-weight: 700 }

/* The advice keeps clear of the thumb pads: between them if there's room, or else above. */
@media (any-pointer: coarse) {
  .coach { left: 12rem; right: 8rem }
}

@media (width < 36rem) {
  .coach { inset: auto 0.75rem 8rem }
}
