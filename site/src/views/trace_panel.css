/* There's always room for the findings, so that what's below doesn't jump about. */
.trace { min-height: 11.25rem }
.spots { display: grid; grid-template-columns: repeat(3, 1fr); gap: 0.35rem }
.spots button { flex-direction: column; gap: 0; height: auto; padding: 0.3rem 0; font-size: 0.8rem }
small { color: var(--lamp); font-size: 0.9rem; font-weight: 600 }
.weak small { color: var(--mist) }

.chevrons { fill: none; stroke: #ffdf9e; stroke-width: 0.28; stroke-linecap: round; stroke-linejoin: round; pointer-events: none }
