@import "stet/look";
@import "./layouts.css";

@palette { color: #9bd45a }

:root {
  --font-heading: "Iowan Old Style", "Palatino Linotype", Palatino, Georgia, serif;
  --font-size: 15px;
  --radius: 12px;
  --panel: #16261f;
  --ink: #1d2b26;
  --cream: #fdf6e3;
  --gold: #ffd45e;
  --alarm: #e8253c;
}

body { background: var(--panel) }
h1, h2, h3, p, dl { margin: 0 }
button:not(.plain, .primary, .ghost, .danger) { background: #ffffff18 }
button:not(.plain, .primary, .ghost, .danger):hover:enabled { background: #ffffff2c }
dialog.confirm { background: var(--panel); overflow-wrap: anywhere }

/* Each bend has one color, wherever it's shown. */
.bend-up { --bend: #ffb23e }
.bend-straight { --bend: #fdf6e3 }
.bend-down { --bend: #7ccbff }

/* Pointing at a button picks out its preview. */
@media (hover: hover) {
  main:has(.feed.bend-up:hover) .preview.bend-up,
  main:has(.feed.bend-straight:hover) .preview.bend-straight,
  main:has(.feed.bend-down:hover) .preview.bend-down {
    --preview-opacity: 1;
    --preview-width: 12px;
  }
}

/* Each sky's colors, for the stage, the thumbnails and the workshop. */
.morning {
  --sky-high: #6fbfe8;
  --sky-middle: #b4e1f0;
  --sky-low: #f4f3d4;
  --sun: #fff6bf;
  --cloud: #ffffffc0;
  --far-hills: #b0d8c8;
  --near-hills: #8fc7a4;
  --water: #58aec9;
  --deep-water: #3f94b5;
  --stone: #c2a988;
  --grass: #7dbb54;
  --plaster: #fbefd5;
  --roof: #d2573f;
  --window: #9fd0e6;
  --sail: #fffaf0;
  --timber: #6b4529;
  --outline: #1d2b26;
  --chalk: #5a2ea6;
}

.sunset {
  --sky-high: #8a7cc4;
  --sky-middle: #f3a99a;
  --sky-low: #ffdf9c;
  --sun: #fff0b8;
  --cloud: #ffd9cf90;
  --far-hills: #dc9f9a;
  --near-hills: #b57f94;
  --water: #6f77b0;
  --deep-water: #545c98;
  --stone: #a98378;
  --grass: #7f9f4c;
  --plaster: #fbdcc0;
  --roof: #b5453f;
  --window: #ffd98a;
  --sail: #ffefdc;
  --timber: #57341f;
  --outline: #1d2b26;
  --chalk: #401a8c;
}

.night {
  --sky-high: #141c42;
  --sky-middle: #26356b;
  --sky-low: #47609a;
  --sun: #f4f1d8;
  --cloud: #7c8cc430;
  --far-hills: #31457c;
  --near-hills: #263865;
  --water: #2b5a8c;
  --deep-water: #1b406c;
  --stone: #5f6180;
  --grass: #3f7a5a;
  --plaster: #a6a8c6;
  --roof: #7f4058;
  --window: #ffd45e;
  --sail: #c9cde6;
  --timber: #b08a66;
  --outline: #cdd5ee;
  --chalk: #f0b8ff;
}
