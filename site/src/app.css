/* This is the wide layout. The others are in site/layouts.css. */
main {
  display: grid;
  grid-template: "header picture" auto "about picture" auto "controls picture" 1fr / var(--columns);
  min-height: 100dvh;
  background: var(--panel);
  color: var(--cream);
  --feed-height: 6.75rem;
  --columns: minmax(0, 22.5rem) minmax(200px, 1fr);
}

header { grid-area: header; display: flex; align-items: center; gap: 0.1rem; padding: 1rem 0.75rem 0.75rem 1.25rem }
h1 { flex: 1; color: #b7e678; font-size: 1.1rem; font-style: italic }
.about > button { position: absolute; top: -0.3rem; right: 1.25rem }
.about > .back { top: 0.3rem }
.about { grid-area: about; position: relative; display: grid; gap: 0.75rem; padding: 0.25rem 1.25rem }
.controls { grid-area: controls; display: flex; flex-direction: column; gap: 0.9rem; padding: 0.75rem 1.25rem 1.25rem }
.picture { grid-area: picture; position: sticky; top: 0; height: 100dvh }

main.building { grid-template: "header picture" auto "controls picture" minmax(0, 1fr) / var(--columns); height: 100dvh }
