.target { fill: transparent; stroke-width: 4; cursor: pointer; outline: none }
.target:focus-visible { stroke: var(--chalk) }

@media (hover: hover) {
  .target:hover { fill: #ffffff38; stroke: #ffffffb0 }
}

.outline, .numbers { pointer-events: none }
.chalk { fill: none; stroke: var(--chalk); stroke-width: 20; stroke-linecap: round; stroke-linejoin: round; opacity: 0.42 }
.aim { fill: none; stroke: var(--chalk); stroke-width: 5 }
text { fill: white; stroke: #401a8c; stroke-width: 7; stroke-linejoin: round; paint-order: stroke; font: 700 26px var(--font-sans); text-anchor: middle }

.plan { display: grid; align-content: center; gap: 0.4rem; padding: 0.6rem 0.75rem; border: 1.5px dashed #c9a6ff70; border-radius: 12px; outline: none }
.plan:has(.heading) { border-style: solid; background: #c9a6ff14 }
.invitation { color: #dcc8ff; text-align: center }
.heading { display: flex; align-items: center; gap: 0.25rem }
h3 { flex: 1; margin: 0; color: #dcc8ff; font-size: 0.95rem }
.instruction { color: #cfe0cd; font-size: 0.9rem }

.steps { display: flex; flex-wrap: wrap; gap: 0.4rem; margin: 0; padding: 0; list-style: none }
.steps li { position: relative; display: flex; margin: 0; border-radius: 50% }
.steps .done { opacity: 0.3 }
.steps [aria-current] { box-shadow: 0 0 0 2.5px #dcc8ff }
