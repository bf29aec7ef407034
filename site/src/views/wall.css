/* The lowest quarter is the plinth that the pipes stand on, and the rest is the evening sky. */
.wall {
  position: relative;
  background:
    linear-gradient(transparent 74.2%, #e6d5b4 74.2%, #e6d5b4 76%, #c9b38d 76%, #d3bf9b),
    radial-gradient(20% 55% at 72.5% 66%, #ffd998, #ffbd7800),
    linear-gradient(#1b2a4a, #4d4468 35%, #b8706c 60%, #f0a56e 74%);
}

.horizon { position: absolute; inset: 0; width: 100%; height: 100% }
.sun { fill: #fff1cc }
.far-hills { fill: #8a5570 }
.near-hills { fill: #54405f }

/* The first pipe's slot starts 8 cells into a harbor of 160. */
.pipes { display: grid; grid-template-columns: repeat(8, 1fr); margin-inline: 5% }
.pipe { position: relative; display: block; padding: 0; border-radius: 0; outline-offset: -2px; cursor: pointer }
.pipe:hover { background: linear-gradient(#fff0, #fff3) }
.pipe[aria-pressed="true"] { background: linear-gradient(#ffc56b00, #ffc56b55 74%, #ffc56b 74%) }
.pipe svg { display: block; width: 100%; height: auto; overflow: visible }

.body { fill: var(--stone) }
.courses { stroke: var(--stone-shade); stroke-width: 7; stroke-dasharray: 0 2.6 0.15 0 }
.rim { fill: #ecdcbd }
.lip, .bore, .opening { fill: #1d2429 }
.column { fill: #2b89a3 }
.note { font: 600 3.4px var(--font-heading); fill: #2f261d; text-anchor: middle }
.note tspan { font-size: 2.3px }
.track { fill: #0003 }
.rise { fill: #2b7891 }
.notch { stroke: #2f261d; stroke-width: 0.25 }

.air { opacity: 0 }
.air path { fill: none; stroke: #fff3d6; stroke-width: 0.4; stroke-linecap: round }
.halo { fill: var(--lamp); opacity: 0.6; filter: blur(1.8px) }
.sounding .air { opacity: calc(0.45 + var(--breath) / 180) }
.sounding .body { fill: #f8e4ba }
.sounding .column { fill: #7fe0e6 }
.sounding .lip, .opening.sounding { fill: #ffa726 }
.sounding .rise { fill: #c85a00 }

.shore { fill: #bda67f; stroke: var(--stone-dark); stroke-width: 0.3; filter: drop-shadow(0 0.6px 0.5px #0009) }

.unreachable .body, .unreachable .rim { fill: #8b8582 }
.unreachable .column { fill: #3a474c }
.warning { font-size: 2.3px; font-weight: 600; fill: #8a1c0a; text-anchor: middle }

.plaque { fill: none }
.wanted .plaque { fill: #17364a }
.wanted .note { fill: var(--lamp) }

/* On a phone the plinth is deeper, so that the notes' names can be large enough to read. */
@container (width < 32rem) {
  .wall { border-bottom: 2.5cqw solid #d3bf9b }
  .note { font-size: 6.6px; translate: 0 2.6px }
  .note tspan { font-size: 5.4px }
  .plaque { scale: 1.7; transform-origin: 0 23.8px }
  .gauge, .warning { translate: 0 3.8px }
  .warning { font-size: 2.7px }
  .pipe[aria-pressed="true"] { box-shadow: 0 2.5cqw #ffc56b }
}
