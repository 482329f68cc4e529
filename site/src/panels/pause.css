.tools { position: absolute; top: 0.75rem; right: 0.75rem; display: flex }
.tools button { width: 2.75rem; height: 2.75rem; border-radius: 16px }

/* On a phone, the dashboard or the title has the top of the screen. */
@media (width < 36rem) {
  .tools { top: 5.75rem }
  .tools:has(> :only-child) { top: 8.5rem }
}
