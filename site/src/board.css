.board { display: block; width: 100%; height: 100%; user-select: none }

.missed { fill: none; stroke: var(--alarm); stroke-width: 10; pointer-events: none }
.missed .casing { stroke: white; stroke-width: 18 }
