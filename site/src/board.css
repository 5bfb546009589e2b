.board { display: block; width: 100%; height: 100%; user-select: none; touch-action: none }

.barred { fill: none; stroke: var(--alarm); stroke-width: 10; pointer-events: none }
.barred .casing { stroke: white; stroke-width: 18 }

.board, .handle { outline: none }
.grid { fill: none; stroke: white; stroke-width: 7; stroke-linecap: round; pointer-events: none }
.grid .casing { stroke: var(--ink); stroke-width: 11; opacity: 0.45 }
text { fill: white; stroke: var(--ink); stroke-width: 7; stroke-linejoin: round; paint-order: stroke; font: 700 28px var(--font-sans); text-anchor: middle; pointer-events: none }

.handle { cursor: grab }
.handle rect { fill: transparent; stroke-width: 2.5px; vector-effect: non-scaling-stroke }
.handle circle { display: none; fill: var(--chalk); stroke: white; stroke-width: 3 }
.handle text { fill: var(--gold) }
.handle:focus-visible rect { stroke: var(--chalk); stroke-dasharray: 6 4 }
.handle[aria-pressed="true"] rect { fill: #ffffff30; stroke: var(--chalk) }
.handle[aria-pressed="true"] circle { display: inline }

@media (hover: hover) {
  .handle:hover rect { fill: #ffffff38 }
}

/* The picture is small here, so its numbers are drawn larger. */
@media (max-width: 40rem), (max-height: 30rem) {
  text { font-size: 44px; stroke-width: 11 }
}
