polyline, path { fill: none; stroke-linecap: round; stroke-linejoin: round }
.refused-shape, .contact { pointer-events: none }
.refused-shape { stroke: var(--alarm); stroke-width: 26; opacity: 0.45 }
.flash { fill: var(--alarm); stroke: white; stroke-width: 4 }
.cross { stroke: white; stroke-width: 6 }

@media (prefers-reduced-motion: no-preference) {
  .burst { animation: burst 0.3s 0.22s backwards }
}

@keyframes burst {
  from { scale: 0 }
  60% { scale: 1.4 }
}
