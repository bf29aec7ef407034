.controls { display: flex; flex-wrap: wrap; justify-content: space-between; gap: 0.4rem; padding-top: 0.4rem }
[role="group"]:not(.segmented) { display: flex; align-items: center; gap: 0.3rem }

.record :global(svg) { fill: var(--alarm); stroke: none }
.record[aria-pressed="true"] { background: var(--alarm); color: var(--night) }
.record[aria-pressed="true"] :global(svg) { fill: #8a1c0a }

/* Play and Stop take turns here, and mustn't shift their neighbors. */
.play { min-width: 4.4rem }

@media (width < 32rem) {
  button { min-height: 2.1rem }
  .controls > :first-child { flex: 1 0 100% }
  .controls > :first-child button { flex: 1 }
}
