.feeds { display: grid; grid-template-columns: repeat(3, 1fr); gap: 0.6rem; min-height: var(--feed-height) }

.feed {
  display: grid;
  align-content: center;
  justify-items: center;
  gap: 0.15rem;
  padding: 0.7rem 0.25rem 0.55rem;
  border-radius: 14px;
  background: var(--bend);
  box-shadow: 0 5px 0 color-mix(in srgb, var(--bend) 55%, black);
  color: var(--ink);
  font-weight: 700;
  touch-action: manipulation;
  user-select: none;
  --bead-size: 2.4rem;
}

.feed:hover { filter: brightness(1.07) }
.feed.hinted { outline: 4px solid #b7e678; outline-offset: 3px }
.feeds:has(.hinted) .feed:not(.hinted) { opacity: 0.55 }
.feed:active { translate: 0 4px; box-shadow: 0 1px 0 color-mix(in srgb, var(--bend) 55%, black) }

.key :global(kbd) { border-color: #0003; background: #0001; color: var(--ink) }

.tools { display: grid; grid-auto-flow: column; grid-auto-columns: 1fr; gap: 0.6rem }
.tools button { flex-direction: column; gap: 0.1rem; height: auto; padding: 0.45rem 0.25rem 0.35rem; font-size: 0.87rem; touch-action: manipulation }

.playback { display: grid; gap: 0.9rem }
.playback button { min-height: 2.75rem }

@media (hover: none) {
  .key { display: none }
}
