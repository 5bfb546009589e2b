circle { fill: var(--bend); stroke: var(--ink); stroke-width: 3 }
path { fill: none; stroke: var(--ink); stroke-width: 4.5; stroke-linecap: round; stroke-linejoin: round }
svg { flex: none; width: var(--bead-size, 2rem); height: var(--bead-size, 2rem) }
