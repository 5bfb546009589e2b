.caterpillar { stroke: var(--ink); stroke-width: 3; stroke-linecap: round; stroke-linejoin: round; pointer-events: none }
.skin { fill: #5fae45 }
.skin.pale { fill: #9bd45a }
.spine { fill: none; stroke: #e4f7a6; stroke-width: 5; stroke-dasharray: 0 25 }
.deck { fill: #d9a066; stroke-width: 2.5 }
.legs, .feelers { fill: none; stroke: var(--outline, var(--ink)); stroke-width: 4 }
.railing { fill: none; stroke: var(--outline, var(--ink)); stroke-width: 2.5 }
.hopper { fill: #3f7d3a }
.spokes { fill: none; stroke: #9bd45a; stroke-width: 6; stroke-dasharray: 5 3.64; stroke-linecap: butt }
.face { fill: #ef6a4c }
.cheek { fill: #ffa48a; stroke: none }
.eye { fill: white; stroke-width: 2 }
.pupil { fill: var(--ink); stroke: none }
.mouth { fill: none }
.feeler-tip { fill: var(--gold); stroke-width: 2.5 }
.hook { fill: none; stroke: var(--outline, var(--ink)); stroke-width: 4.5 }

@media (prefers-reduced-motion: no-preference) {
  .eyes { transform-origin: 0 -7px; animation: blink 5s infinite }
}

@keyframes blink {
  0%, 94%, 100% { scale: 1 1 }
  97% { scale: 1 0.1 }
}
