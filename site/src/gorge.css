.wall { fill: var(--stone) }
.pale-stone { fill: white; opacity: 0.07 }
.mortar { fill: none; stroke: black; stroke-width: 2.5; opacity: 0.16 }
.shade { opacity: 0.12 }
.wall, .grass, .building { stroke: var(--ink); stroke-width: 3; stroke-linejoin: round }
.grass { fill: var(--grass) }
.arch { fill: color-mix(in srgb, var(--stone) 58%, #101830); stroke: color-mix(in srgb, var(--stone) 82%, white); stroke-width: 16 }
.ivy { fill: none; stroke: color-mix(in srgb, var(--grass) 85%, black); stroke-width: 15; stroke-dasharray: 0 12; stroke-linecap: round }
.trestle { fill: none; stroke: var(--timber); stroke-width: 7; stroke-linecap: round }
.wire { stroke: var(--outline); stroke-width: 3.5 }

.plaster { fill: var(--plaster) }
.roof { fill: var(--roof) }
.door { fill: #2f6f73 }
.window { fill: var(--window) }
text { fill: var(--ink); stroke: none; font: 700 18px var(--font-heading); letter-spacing: 3px; text-anchor: middle }

.water { fill: var(--water); opacity: 0.94 }
.water.deep { fill: var(--deep-water); opacity: 1 }

@media (prefers-reduced-motion: no-preference) {
  .water { animation: flow 7s linear infinite }
  .water.deep { animation-duration: 11s; animation-direction: reverse }
}

@keyframes flow { to { translate: 80px 0 } }
