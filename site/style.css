@import "stet/look";

@palette { color: #9bd45a }

:root {
  --font-heading: "Iowan Old Style", "Palatino Linotype", Palatino, Georgia, serif;
  --font-size: 15px;
  --radius: 12px;
  --panel: #16261f;
  --ink: #1d2b26;
  --cream: #fdf6e3;
  --gold: #ffd45e;
  --alarm: #e8253c;
}

body { background: var(--panel) }
h1, h2, h3, p, dl { margin: 0 }
button:not(.plain, .primary, .ghost) { background: #ffffff18 }
button:not(.plain, .primary, .ghost):hover:enabled { background: #ffffff2c }

/* Each bend has one color, wherever it's shown. */
.bend-up { --bend: #ffb23e }
.bend-straight { --bend: #fdf6e3 }
.bend-down { --bend: #7ccbff }

/* Pointing at a button picks out its preview. */
@media (hover: hover) {
  main:has(.feed.bend-up:hover) .preview.bend-up,
  main:has(.feed.bend-straight:hover) .preview.bend-straight,
  main:has(.feed.bend-down:hover) .preview.bend-down {
    --preview-opacity: 1;
    --preview-width: 12px;
  }
}
