main {
  display: grid;
  grid-template: "header picture" auto "about picture" auto "controls picture" 1fr / var(--columns);
  min-height: 100dvh;
  background: var(--panel);
  color: var(--cream);
  --feed-height: 6.75rem;
  --columns: minmax(0, 22.5rem) minmax(200px, 1fr);
}

header { grid-area: header; display: flex; align-items: center; gap: 0.1rem; padding: 1rem 0.75rem 0.75rem 1.25rem }
h1 { flex: 1; color: #b7e678; font-size: 1.1rem; font-style: italic }
.about > button { position: absolute; top: -0.3rem; right: 1.25rem }
.about > .back { top: 0.3rem }
.about { grid-area: about; position: relative; display: grid; gap: 0.75rem; padding: 0.25rem 1.25rem }
.controls { grid-area: controls; display: flex; flex-direction: column; gap: 0.9rem; padding: 0.75rem 1.25rem 1.25rem }
.picture { grid-area: picture; position: sticky; top: 0; height: 100dvh }

@media (orientation: portrait), (max-height: 640px) {
  main { --feed-height: 4.4rem }
  header { padding: 0.2rem 0.4rem 0 0.75rem }
  .about { gap: 0.3rem; padding: 0.3rem 0.75rem 0 }
  .about > button { top: 0.4rem; right: 0.75rem }
  .controls { gap: 0.55rem; padding: 0.4rem 0.75rem 0.6rem }
}

/* On a tall or narrow screen the picture goes between the heading and the buttons. It gives way on a small phone, so that a sketch stays in view. */
@media (orientation: portrait), (width < 35rem) {
  main { grid-template: "header" auto "about" auto "picture" minmax(clamp(150px, 60dvh, 12rem), 1fr) "controls" auto / minmax(0, 1fr) }
  .picture { position: relative; height: auto }
  .picture > :global(svg) { position: absolute }
  .controls { width: min(100%, 36rem); margin-inline: auto }
}

main.building { grid-template: "header picture" auto "controls picture" minmax(0, 1fr) / var(--columns); height: 100dvh }

@media (orientation: portrait), (width < 35rem) {
  main.building { grid-template: "header" auto "picture" minmax(max(40dvh, 150px), 1fr) "controls" minmax(0, auto) / minmax(0, 1fr) }
}

/* A low window has no room for the workshop's fields to scroll in, so the whole page does. */
@media (height < 18rem), (width < 35rem) and (height < 28rem) {
  main.building { height: auto }
}
