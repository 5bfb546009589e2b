hgroup { display: grid; gap: 0.15rem }
.eyebrow, dt { color: #a9c4ae; font-size: 0.72rem; font-weight: 600; letter-spacing: 0.09em; text-transform: uppercase }
h2 { font: 700 2rem/1.15 var(--font-heading) }
h2.chosen-name { font-size: 1.6rem; overflow-wrap: anywhere }
.advice { min-height: 2lh; color: #cfe0cd }
.advice:empty { display: none }

/* "Back to the workshop" is too wide to have a name beside it, so the name goes below. */
.trying .eyebrow { display: grid; align-items: center; min-height: 1.9rem }
.trying h2.chosen-name { margin-right: 0 }

@media (pointer: coarse) {
  .trying .eyebrow { min-height: 2.55rem }
}

.tally { display: grid; grid-template-columns: repeat(3, 1fr); gap: 0; padding: 0.55rem 0; border-block: 1px solid #ffffff22; text-align: center }
.tally div { display: block }
dd { margin: 0; font: 700 1.45rem var(--font-heading); font-variant-numeric: lining-nums tabular-nums }

/* It keeps its height, so that the buttons never move under a finger. */
.message { display: grid; align-items: center; min-height: calc(2lh + 1rem); padding: 0.5rem 0.75rem; border-radius: 10px; background: #ffffff10 }
.message.refused { background: #8d1f2c; color: white }
.message.dead-end { grid-template-columns: auto 1fr; gap: 0.6rem; outline: 2px solid var(--gold); background: #4a3a0c; color: var(--gold); font-weight: 700 }
.dead-end :global(svg) { width: 1.5rem; height: 1.5rem }
