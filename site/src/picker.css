.picker { width: min(62rem, 100vw - 1.5rem); max-width: none; background: var(--panel) }
header { display: flex; align-items: center; gap: 1rem }
h2 { flex: 1; font: 700 1.7rem var(--font-heading) }
h3 { margin-block: 0.8rem 0.5rem; color: #b7e678; font: italic 700 1.1rem var(--font-heading) }
.total { align-self: center; color: var(--gold); font-weight: 600 }

.tiles { display: grid; grid-template-columns: repeat(auto-fill, minmax(min(10rem, 45%), 1fr)); gap: 0.6rem; margin: 0 }
.tile { position: relative; display: grid; align-content: start; gap: 0.1rem; overflow: hidden; padding: 0 0 0.45rem; border-radius: 10px; background: #ffffff10; text-align: start }
.tile:hover { background: #ffffff26 }
.tile[aria-current] { box-shadow: 0 0 0 3px #b7e678 }
strong { padding: 0.3rem 0.55rem 0; font-size: 0.9rem }
.score { display: flex; flex-wrap: wrap; align-items: center; justify-content: space-between; padding-inline: 0.55rem; font-size: 0.9rem }
.place { position: absolute; top: 0.35rem; right: 0.35rem; padding: 0.05rem 0.5rem; border-radius: 1rem; background: var(--panel); color: #b7e678; font-size: 0.8rem; font-weight: 700 }

.yours { outline: none }
.own { display: grid; grid-template: 1fr auto / minmax(0, 1fr); gap: 0.3rem }
.own strong { overflow-wrap: anywhere }
.actions { display: grid; grid-auto-flow: column; grid-auto-columns: 1fr; gap: 0.3rem }
.none-yet { color: #cfe0cd }

@media (max-width: 30rem) {
  header { flex-wrap: wrap; gap: 0.3rem 1rem }
  .build { order: 1; width: 100% }
}
