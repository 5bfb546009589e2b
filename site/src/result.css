.stars { display: inline-flex; gap: 0.1em }
.stars :global(svg) { width: 1em; height: 1em; color: #7f9686 }
.stars .earned { color: var(--gold); fill: var(--gold) }

.result { display: grid; gap: 0.4rem; justify-items: center; align-content: space-between; min-height: var(--feed-height) }
.result .stars { font-size: 2.4rem }
.result button { width: 100%; min-height: 2.75rem; font-size: 1.05rem }

@media (prefers-reduced-motion: no-preference) {
  .result button { animation: arrive 0.7s }
  .result .earned { animation: earn 0.45s 0.3s backwards }
  .result .earned:nth-child(2) { animation-delay: 0.5s }
  .result .earned:nth-child(3) { animation-delay: 0.7s }
}

@keyframes earn {
  from { scale: 0; rotate: -70deg }
  65% { scale: 1.35 }
}

@keyframes arrive { from { opacity: 0 } }
