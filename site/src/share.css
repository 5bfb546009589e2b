/* It opens inside the list, whose last child would have no margin below it. */
.share { width: min(30rem, 100vw - 1.5rem); max-width: none; margin: auto; background: var(--panel) }
header, footer { display: flex; flex-wrap: nowrap; align-items: center; gap: 0.75rem }
h2 { flex: 1; font: 700 1.4rem var(--font-heading); overflow-wrap: anywhere }
input { width: 100%; margin-top: 0.75rem }
footer p { flex: 1; color: #b7e678 }
