.snail { stroke: var(--ink); stroke-width: 2.5; stroke-linecap: round; stroke-linejoin: round; pointer-events: none }
.foot { fill: #f7e3b5 }
.shell { fill: #5b8fd9 }
.whorl, .smile { fill: none }
.stalks { stroke: var(--outline) }
.eye { fill: white; stroke-width: 2 }
.pupils { stroke-width: 4.5 }

@media (prefers-reduced-motion: no-preference) {
  .cargo { animation: drop 0.45s 0.6s ease-in backwards }
}

@keyframes drop { from { translate: 0 -70px; opacity: 0 } }
