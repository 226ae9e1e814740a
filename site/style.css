@import "stet/look";

@palette { color: #23614b; gray: warm }

:root {
  --font-heading: "Iowan Old Style", "Palatino Linotype", Georgia, "Liberation Serif", serif;
  --spacing: 3.5px;
  --paper: #fffcf4;
  --edge: #dccfb2;
  --ink: #2d2a26;
  --sky: #e3f0ee;
  --grass: #a9c487;
  --brake: #ffe14d;
}

/* Each state and each load has one color, wherever it's drawn. */
[data-state="stretched"] { --state: #cf4512 }
[data-state="slack"] { --state: #6f6a60 }
[data-state="bunched"] { --state: #1766bd }
[data-state="parted"] { --state: #a3149b }

[data-body="engine"] { --paint: #23614b }
[data-body="empty"] { --paint: #a59c8a }
[data-body="timber"] { --paint: #a9713a }
[data-body="oil"] { --paint: #e2b23a }
[data-body="coal"] { --paint: #4b4f58 }

html, body { background: #f4eddd }

main {
  display: grid;
  grid-template-columns: minmax(0, 1fr);
  gap: 10px;
  max-width: 1440px;
  margin: 0 auto;
  padding: 8px clamp(8px, 2vw, 24px) 24px;

  /* Its class `light` brings a background, against which the scenes' buttons wouldn't show. */
  background: none;
}

.panel {
  overflow: hidden;
  border: 1px solid var(--edge);
  border-radius: 12px;
  background: var(--paper);
}

.drawing {
  display: block;
  width: 100%;
  user-select: none;
  -webkit-user-select: none;
}

h1, h2, p, dl { margin: 0 }
h2 { font-size: 1.05rem }

.bench { display: grid; grid-template-columns: minmax(0, 1fr); gap: 10px }

@media (min-width: 1140px) {
  .bench { grid-template-columns: 67% minmax(0, 1fr) }
}

.toast { overflow-wrap: anywhere }
