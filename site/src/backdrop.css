.sky-high { stop-color: var(--sky-high) }
.sky-middle { stop-color: var(--sky-middle) }
.sky-low { stop-color: var(--sky-low) }
.sun { fill: var(--sun) }
.craters { stroke: #d9d5b8; stroke-width: 15; stroke-linecap: round }
.stars { stroke: white; stroke-width: 3.5; stroke-linecap: round; opacity: 0.55 }
.clouds { fill: var(--cloud) }
.far-hills { fill: var(--far-hills) }
.near-hills { fill: var(--near-hills) }
