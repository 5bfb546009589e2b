polyline, path { fill: none; stroke-linecap: round; stroke-linejoin: round }
.previews, .refused-shape, .contact { pointer-events: none }
.preview { opacity: var(--preview-opacity, 0.8) }
.casing, .route { stroke-dasharray: 0 16.667 }
.casing { stroke: var(--ink); stroke-width: calc(var(--preview-width, 7px) + 3px); opacity: 0.55 }
.route { stroke: var(--bend); stroke-width: var(--preview-width, 7px) }
.refused-shape { stroke: var(--alarm); stroke-width: 26; opacity: 0.45 }
.flash { fill: var(--alarm); stroke: white; stroke-width: 4 }
.cross { stroke: white; stroke-width: 6 }

@media (prefers-reduced-motion: no-preference) {
  .previews { animation: appear 0.2s }
  .burst { animation: burst 0.3s 0.22s backwards }
}

@keyframes burst {
  from { scale: 0 }
  60% { scale: 1.4 }
}

@keyframes appear { from { opacity: 0 } }
