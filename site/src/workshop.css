/* Where there's room, only the fields scroll, so the picture and the verdict are in view together. */
.canvas { grid-area: picture; min-height: 0 }
.bench { grid-area: controls; display: grid; grid-template: auto minmax(0, 1fr) auto / minmax(0, 1fr); min-height: 0 }
.report, .fields, .actions { padding: 0.4rem 1.25rem }
.fields { display: grid; grid-template-columns: minmax(0, 1fr); align-content: start; gap: 1rem; overflow-y: auto }

.report { display: grid; gap: 0.35rem }
.verdict { display: flex; align-items: center; gap: 0.5rem; padding: 0.5rem 0.75rem; border: 2px solid; border-radius: 10px; background: #4a3a0c; color: var(--gold); font-weight: 700 }
.verdict.sound { background: #9bd45a1c; color: #b7e678 }

/* It keeps its height, so that the buttons never move under a finger. */
.note { display: grid; align-items: center; min-height: calc(2lh + 0.3rem); padding: 0.15rem 0.75rem; border-radius: 10px; color: #cfe0cd; font-size: 0.87rem; line-height: 1.25 }
.note.refused { background: #8d1f2c; color: white }

.things { display: grid; gap: 0.4rem }
.things button { touch-action: manipulation }
.adders { display: flex; gap: 0.25rem }
.adders button { flex: auto; padding-inline: 0; font-size: 0.85rem }
.movers { display: flex; flex-flow: row nowrap; align-items: center; gap: 0.2rem; min-width: 0; margin: 0; padding: 0; border: 0 }
.movers span { flex: 1; color: #dcc8ff; font-size: 0.87rem; font-weight: 600; line-height: 1.15 }

.hinges { display: grid; grid-template-columns: 1fr auto auto; align-items: center; gap: 0.3rem }
.hinges > span { font-weight: 500 }
.beads { grid-column: 1 / -1; display: grid; grid-template-columns: repeat(7, 1fr); border-radius: 2rem; background: #3f7d3a; --bead-size: 2.2rem }
.beads button { display: grid; place-items: center; padding: 0.2rem 0; border-radius: 2rem; touch-action: manipulation }

.setting { display: grid; grid-template-columns: repeat(3, minmax(0, 1fr)); gap: 0.6rem 0.4rem }
.setting select { min-width: 0; width: 100% }
.name { grid-column: 1 / -1 }

.actions { display: flex; gap: 0.35rem; padding-block: 0.6rem; border-top: 1px solid #ffffff22 }
.actions button { flex: auto; gap: 0.25rem; padding-inline: 0 }
