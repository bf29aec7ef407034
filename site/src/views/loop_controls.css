.controls { display: flex; flex-wrap: wrap; gap: 0.4rem 0.6rem; padding-top: 0.4rem }
[role="group"]:not(.segmented) { display: flex; align-items: center; gap: 0.3rem }

/* The buttons share out whatever room is left in their row, so that they need few rows. */
[role="group"], button:not(.icon) { flex: auto }
button:not(.icon) { gap: 0.25rem; padding-inline: 0.2rem }

.record :global(svg) { fill: var(--alarm); stroke: none }
.record[aria-pressed="true"] { background: var(--alarm); color: var(--night) }
.record[aria-pressed="true"] :global(svg) { fill: #8a1c0a }

/* Play and Stop take turns here, and mustn't shift their neighbors. */
.play { width: 3.7rem }

@media (width < 32rem) {
  button { min-height: 2.1rem }
}
