.strip {
  container-type: inline-size;
  display: grid;
  grid-template: ". names" 1.55rem "notes lanes" 3rem ". strokes" 2.4rem / 2.3rem 1fr;
  margin-top: 0.4rem;
  padding: 0.1rem 0.5rem 0.25rem 0.25rem;
  border-radius: 0.6rem;
  background: var(--slate);
  line-height: 1;
}

ol, ul, li { margin: 0; padding: 0; list-style: none }

.names { grid-area: names; position: relative; z-index: 1 }
.names li { position: absolute; left: clamp(1em, var(--at), 100% - 1em); bottom: 1px; translate: -50%; font: 600 0.8rem / 0.72rem var(--font-heading); color: var(--lamp); background: var(--slate) }
.names .raised { bottom: 0.78rem }

/* The lanes are too thin for a name each, so the names zigzag. */
.notes { grid-area: notes; display: grid; grid-template-rows: repeat(8, 0.375rem); font-size: 0.7rem; line-height: 0.375rem; color: var(--mist) }
.notes li:nth-child(odd) { padding-inline-start: 1.1rem }

.lanes {
  grid-area: lanes;
  position: relative;
  background:
    linear-gradient(to left, var(--line) 1px, transparent 1px) 0 0 / 6.25% 100%,
    linear-gradient(#0e202c 50%, var(--night) 50%) 0 0 / 100% 25%;
}

.lanes svg { position: absolute; z-index: 1; width: 100%; height: 100%; fill: var(--lamp) }
.lanes small { position: absolute; top: -1.45rem; padding-inline-end: 3px; padding-bottom: 0.8rem; border-inline-end: 1px solid var(--line); font-size: 0.65rem; line-height: 1; color: var(--mist) }
.playhead { position: absolute; z-index: 1; inset-block: -2px; width: 2px; margin-left: -1px; background: var(--foam) }

.strokes { grid-area: strokes; position: relative }
.strokes svg { position: absolute; top: -3rem; width: 100%; height: 3.45rem; overflow: visible; pointer-events: none }
.strokes path { fill: none; stroke: #7fe0e6; stroke-width: 1.5; vector-effect: non-scaling-stroke }
.strokes .chosen { stroke: #fff8e8; stroke-width: 2.5 }
.strokes p { margin: 0.9rem 0 0; font-size: 0.85rem; color: var(--mist) }

button { position: absolute; top: 0.45rem; bottom: 0; display: flex; align-items: center; justify-content: center; gap: 1px 0.25rem; min-height: 0; padding: 0; border: 1px solid #7fe0e6; border-radius: 0.35rem; background: var(--secondary); color: var(--foam); line-height: 1; white-space: nowrap; cursor: pointer }
button[aria-pressed="true"] { border-color: #fff8e8; background: #fff8e8; color: var(--night) }
button strong { width: 1rem; border-radius: 50%; background: #7fe0e6; color: var(--night); font-size: 0.75rem; line-height: 1rem; text-align: center }
button small { font-size: 0.72rem; line-height: 1; color: inherit }

@container (width < 36rem) {
  button { flex-direction: column }
  button small { font-size: 0.62rem; letter-spacing: -0.04em }
}

.stroke-path { pointer-events: none }
.stroke-path path { fill: none; stroke: #7fe0e6; stroke-width: 0.6; stroke-linecap: round; stroke-linejoin: round }
.stroke-path .outline { stroke: var(--night); stroke-width: 1.2 }
.stroke-path circle { fill: #7fe0e6; stroke: var(--night); stroke-width: 0.3 }
.stroke-path text { font-size: 3px; font-weight: 700; fill: var(--night); text-anchor: middle }
