.target { fill: transparent; stroke-width: 4; cursor: pointer; outline: none }
.target:focus-visible { stroke: var(--chalk) }

@media (hover: hover) {
  .target:hover { fill: #ffffff38; stroke: #ffffffb0 }
}

.outline, .numbers { pointer-events: none }
.chalk { fill: none; stroke: var(--chalk); stroke-width: 20; stroke-linecap: round; stroke-linejoin: round; opacity: 0.42 }
.aim { fill: none; stroke: var(--chalk); stroke-width: 5 }
text { fill: white; stroke: #401a8c; stroke-width: 7; stroke-linejoin: round; paint-order: stroke; font: 700 26px var(--font-sans); text-anchor: middle }

.plan { display: grid; align-content: center; gap: 0.4rem; padding: 0.6rem 0.75rem; border: 1.5px dashed #c9a6ff70; border-radius: 12px; outline: none }
.plan:has(.heading) { border-style: solid; background: #c9a6ff14 }
.invitation { color: #dcc8ff; text-align: center }
.heading { display: flex; align-items: center; gap: 0.25rem }
h3 { flex: 1; margin: 0; color: #dcc8ff; font-size: 0.95rem }
.instruction { color: #cfe0cd; font-size: 0.9rem }

.steps { display: flex; flex-wrap: wrap; gap: 0.4rem; margin: 0; padding: 0; list-style: none }
.steps li { position: relative; display: flex; margin: 0; border-radius: 50% }
.steps .done { opacity: 0.3 }
.steps [aria-current] { box-shadow: 0 0 0 2.5px #dcc8ff }

/* It keeps one height here, so that the picture doesn't jump when a sketch appears. */
@media (orientation: portrait), (max-height: 640px) {
  .plan { grid-template-columns: 1fr auto; gap: 0.15rem; min-height: 4.7rem; padding: 0.2rem 0.5rem; --bead-size: 1.45rem }
  .invitation, .instruction { grid-column: 1 / -1; font-size: 0.85rem; line-height: 1.25 }
  .heading { grid-area: 1 / 2 }
  h3 { position: absolute; opacity: 0; pointer-events: none }
  .steps { gap: 0.25rem; align-items: center }
}

/* A touch screen's buttons are larger, and seven bends still have to fit beside them. */
@media (orientation: portrait) and (pointer: coarse), (width < 35rem) and (pointer: coarse) {
  .plan { min-height: 5.2rem }
  .heading { gap: 0 }
  .heading button:not(.icon) { padding-inline: 0.4rem }
}
