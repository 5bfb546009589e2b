.help { width: min(34rem, 100vw - 1.5rem); max-width: none; background: var(--panel) }
header { display: flex; align-items: center }
h2 { flex: 1; font: 700 1.7rem var(--font-heading) }
h3 { margin-block: 1rem 0.5rem; color: #b7e678; font: italic 700 1.1rem var(--font-heading) }
ul { display: grid; gap: 0.3rem; margin: 0; padding-inline-start: 1.2rem }
li { margin: 0 }

.example { display: grid; margin-block: 0.9rem; grid-template-columns: auto auto; gap: 0.4rem 0.9rem; align-items: center; justify-content: center; --bead-size: 1.7rem }
.hinges { display: flex; align-items: center; gap: 0.3rem; padding: 0.15rem 0.6rem; border-radius: 2rem; background: #3f7d3a }
small { color: white }

.keys { display: grid; margin-top: 0.75rem; grid-template-columns: 1fr 1fr; gap: 0 1.5rem; font-size: 0.9rem }

@media (hover: none) {
  .keys { display: none }
}
