.waiting, .parcel, .landing { stroke: var(--ink); stroke-width: 3; stroke-linecap: round; stroke-linejoin: round }
.parcel rect { fill: #e3b072 }
.parcel path { stroke: #c8372d; stroke-width: 5; stroke-linecap: butt }
.string { fill: none; stroke: var(--outline); stroke-width: 2 }
.rubber { fill: #f078a8 }
.shine { fill: none; stroke: white; opacity: 0.8 }
.collected .balloon { translate: 30px -260px; opacity: 0 }
.collected .load { scale: 0 }

.jetty { fill: none; stroke: var(--timber); stroke-width: 8 }
.ring { fill: #ffffff40; stroke: var(--outline); stroke-dasharray: 5 8.09 }
.open .ring { fill: #ffd45ec0 }
.pole { stroke: var(--outline); stroke-width: 4 }
.flag { fill: var(--cream); translate: 0 40px }
.open .flag { fill: var(--gold); translate: none }

/* The delays let the tip arrive first. */
@media (prefers-reduced-motion: no-preference) {
  .balloon { animation: sway 3.4s ease-in-out infinite alternate }
  .collected .balloon { transition: translate 1.6s 0.4s ease-in, opacity 1.6s 0.4s ease-in }
  .collected .load { transition: scale 0.25s 0.4s cubic-bezier(0.4, -1.5, 0.7, 1) }
  .flag { transition: translate 0.6s 0.4s, fill 0.6s 0.4s }
}

@keyframes sway {
  from { rotate: -4deg }
  to { rotate: 4deg }
}
