/*
The page's layouts, each with its condition. Where none applies, the page is wide: the panel is
beside the picture, as each view's own style sheet has it.

Those sheets come after this one, so each selector here begins with one more element, to outweigh them.
*/

/* Compact: on a tall screen or a short one, the panel takes less room. */
@media (orientation: portrait), (max-height: 640px) {
  body main { --feed-height: 4.4rem }
  main > header { padding: 0.2rem 0.4rem 0 0.75rem }
  main .about { gap: 0.3rem; padding: 0.3rem 0.75rem 0 }
  main .about > button { top: 0.4rem; right: 0.75rem }
  main .controls { gap: 0.55rem; padding: 0.4rem 0.75rem 0.6rem }

  /* The heading, the tally and the message. */
  main hgroup { gap: 0 }
  hgroup h2 { font-size: 1.4rem }
  hgroup h2.chosen-name { margin-right: 6.2rem; font-size: 1.05rem }
  main .advice { min-height: 0; font-size: 0.87rem; line-height: 1.3 }
  main .tally { padding: 0 0 0.3rem; border: 0; display: flex; gap: 1.25rem }
  main .tally div { display: flex; align-items: baseline; gap: 0.4rem }
  main .tally dd { font-size: 1.1rem }
  main .message { min-height: calc(2lh + 0.3rem); padding-block: 0.15rem; font-size: 0.87rem; line-height: 1.25 }

  /* The buttons. */
  main .feed .key { display: none }
  main .feed { padding-block: 0.3rem }
  main .tools { gap: 0.35rem; margin-top: 0.2rem }
  main .tools button { flex-direction: row; gap: 0.3rem; min-height: 2.4rem; padding: 0 }

  /* The sketch's card keeps one height, so that the picture doesn't jump when a sketch appears. */
  main .plan { grid-template-columns: 1fr auto; gap: 0.15rem; min-height: 4.7rem; padding: 0.2rem 0.5rem; --bead-size: 1.45rem }
  main .invitation, main .instruction { grid-column: 1 / -1; font-size: 0.85rem; line-height: 1.25 }
  main .plan .heading { grid-area: 1 / 2 }
  main .plan h3 { position: absolute; opacity: 0; pointer-events: none }
  main .steps { gap: 0.25rem; align-items: center }

  /* The workshop. */
  main .report, main .fields, main .bench .actions { padding: 0.3rem 0.75rem }
  main .report { gap: 0.2rem; padding-bottom: 0 }
  main .verdict { padding-block: 0.15rem }
  main .fields { gap: 0.5rem }
}

/* Stacked: on a tall or narrow screen, the picture goes between the heading and the buttons. It gives way on a small phone, so that a sketch stays in view. */
@media (orientation: portrait), (width < 35rem) {
  body main { grid-template: "header" auto "about" auto "picture" minmax(clamp(150px, 60dvh, 12rem), 1fr) "controls" auto / minmax(0, 1fr) }
  body main.building { grid-template: "header" auto "picture" minmax(max(40dvh, 150px), 1fr) "controls" minmax(0, auto) / minmax(0, 1fr) }
  main .picture { position: relative; height: auto }
  main .picture > svg { position: absolute }
  main .controls, main .bench { width: min(100%, 36rem); margin-inline: auto }

  /* On a small phone each label goes beside its bead, which leaves more room for the picture. */
  @media (max-height: 700px) {
    main .feeds { min-height: 3rem }
    main .feed { grid-auto-flow: column; place-content: center; align-items: center; gap: 0.2rem; --bead-size: 1.6rem }
  }

  /* A touch screen's buttons are larger, and seven bends still have to fit beside them. */
  @media (pointer: coarse) {
    main .plan { min-height: 5.2rem }
    main .plan .heading { gap: 0 }
    main .plan .heading button:not(.icon) { padding-inline: 0.4rem }
  }
}

/* Low and wide: the workshop's fields have no room to scroll in, so the whole page does. The picture stays in view beside the panel. */
@media (width >= 35rem) and (height < 18rem) {
  body main.building { height: auto }
  main .canvas { position: sticky; top: 0; height: 100dvh }
}

/* Low and narrow: the whole workshop scrolls here too, and the picture keeps its size above the panel. */
@media (width < 35rem) and (height < 28rem) {
  body main.building { height: auto }
  main .canvas { height: max(40dvh, 150px) }
}
