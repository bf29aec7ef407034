.arrow { pointer-events: none }
path { fill: none; stroke: #fff8e8; stroke-width: 0.5; stroke-linecap: round; stroke-linejoin: round }
.outline { stroke: #3a2508; stroke-width: 1 }
circle { fill: #fff8e8; stroke: #3a2508; stroke-width: 0.25 }
text { font-size: 3px; font-weight: 700; fill: #3a2508; text-anchor: middle }
