.stage { position: relative }
.stage :global(canvas) { position: absolute; width: 100%; height: 100% }
svg { position: relative; display: block; width: 100%; touch-action: none; user-select: none; cursor: crosshair; outline-offset: -2px }

svg:focus:not(:focus-visible) { outline: none }

.paddle { pointer-events: none; opacity: 0.75; filter: drop-shadow(0 1px 0.5px #0008) }
.paddle.dipped { opacity: 1; filter: none }
.shaft { stroke: #c98f52; stroke-width: 0.8; stroke-linecap: round }
.blade { fill: #f0c489; stroke: #6b4420; stroke-width: 0.2; stroke-linejoin: round }

.ghost-paddle { pointer-events: none; opacity: 0.7 }
.ghost-paddle .shaft { stroke: var(--foam) }
.ghost-paddle .blade { fill: var(--foam); stroke: var(--line) }

.floats { fill: none; stroke: #f3ead2; stroke-width: 0.6; stroke-dasharray: 0 2.5; stroke-linecap: round; opacity: 0.55 }
svg:has(:global(.movable:hover), :global(.knob:hover)) .paddle:not(.dipped) { opacity: 0 }
