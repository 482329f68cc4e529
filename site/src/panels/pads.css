.pads { position: absolute; inset: auto 1rem 1.25rem; display: none; gap: 0.6rem; align-items: end }

.pad {
  display: grid;
  place-items: center;
  width: 4.75rem;
  height: 4.75rem;
  border-radius: 50%;
  background: #fffaeed9;
  box-shadow: 0 4px 0 #23341a40;
  font-size: 1.7rem;
  touch-action: none;
  -webkit-user-select: none;
}

.squeeze {
  width: 6rem;
  height: 6rem;
  margin-left: auto;
  background: var(--primary);
  color: white;
  font-size: 1.2rem;
  font-weight: 700;
}

.pad[aria-pressed="true"] { translate: 0 4px; box-shadow: none }

@media (any-pointer: coarse) or (width < 36rem) {
  .pads { display: flex }
}
