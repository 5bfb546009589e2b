.hazard { stroke: var(--ink); stroke-width: 3; stroke-linecap: round; stroke-linejoin: round }
.timber { fill: var(--timber) }
.rigging { fill: none; stroke: var(--outline); stroke-width: 1.5; opacity: 0.45 }
.sail { fill: var(--sail) }
.pennant { fill: #e0523d }
.hull { fill: #3b5678 }
.portholes { stroke: var(--window); stroke-width: 8; stroke-dasharray: 0 25 }
.seams { fill: none; stroke: #e0523d }
.crag { fill: color-mix(in srgb, var(--stone), #77808c) }
.cracks { fill: none; opacity: 0.35 }
.moss { fill: var(--grass) }
.cord { stroke: var(--outline); stroke-width: 5 }
.glow { fill: #ffc861; stroke: none; opacity: 0.14 }
.paper { fill: #ffc04d }
.ribs { fill: #ffe9a3; stroke: #c9762b; stroke-width: 2 }
