path { fill: none; stroke-linecap: round; stroke-linejoin: round }
.movable, .knob { cursor: grab; outline: none }

.surf { stroke: #cfeeee; opacity: 0.3 }
.movable:hover .surf { opacity: 0.6 }
.movable.selected .surf { stroke: var(--lamp); opacity: 1 }
.bedrock { stroke: #2a2a2c }
.stone { fill: #77706a; stroke: #2a2a2c; stroke-width: 0.25 }
.stone.tone-1 { fill: #8a8076 }
.stone.tone-2 { fill: #66655f }
.stone.top { fill: #f5d9b0; stroke: none; opacity: 0.25 }

.sand-edge { fill: none; stroke: #e4f2d5; stroke-width: 0.2; stroke-dasharray: 0.6 1.2; opacity: 0.35; pointer-events: none }
.selected .sand-edge { stroke: var(--lamp); stroke-width: 0.35; opacity: 1 }
.buoy { fill: #f3ead2; stroke: #2a2a2c; stroke-width: 0.25 }
.selected .buoy, .knob circle { fill: var(--lamp) }
.knob path { stroke: var(--lamp); stroke-width: 0.3 }
.glyph, .knob .glyph { stroke: #2a2a2c; stroke-width: 0.3 }

.footing { stroke: var(--stone-dark) }
.paving { stroke: #bda67f }
.joints { stroke: #8d7855; stroke-linecap: butt; stroke-dasharray: 0.2 3.8 }

.hint-piece { opacity: 0.65; pointer-events: none }
.hint-piece .surf { stroke: #fff8e8; opacity: 1 }
.hint-piece .sand-edge { stroke: #fff8e8; stroke-width: 0.45; opacity: 1 }
.sand { stroke: #68b0a0; filter: blur(3px) }
