.tools { position: absolute; top: 0.75rem; right: 0.75rem; display: flex }
.tools button { width: 2.75rem; height: 2.75rem; border-radius: 16px }

/* On a phone, the dashboard has the top of the screen. */
@media (width < 36rem) {
  .racing { top: 6.75rem }
}
