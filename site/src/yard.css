section { display: grid; align-content: space-between; gap: 5px; padding: 8px 14px }
header, footer { display: flex; align-items: center; justify-content: space-between; gap: 8px }
footer { color: var(--muted-foreground); font-size: 0.78rem }

.sliders { display: grid; grid-template-columns: auto 1fr 3.2rem; align-items: center; gap: 0 10px }
.sliders input { width: 100%; height: 22px; min-height: 0 }
.sliders b { text-align: right }

.brushes { display: grid; grid-template-columns: repeat(4, 1fr); gap: 4px }
.brushes svg { width: 38px; height: auto }
.brushes button {
  display: grid;
  justify-items: center;
  gap: 0;
  padding: 3px 0 0;
  border: 1.5px solid var(--edge);
  border-radius: 8px;
  font-size: 0.72rem;
}
.brushes button[aria-pressed="true"] { border-color: var(--ink); background: #ffefbf }

.tiles { display: grid; grid-template: repeat(3, 17px) / repeat(20, minmax(0, 1fr)); gap: 2px 1px }
.tiles button {
  display: block;
  min-height: 0;
  padding: 0;
  border-radius: 3px;
  background: var(--paint);
  color: black;
  font-size: 0.62rem;
  text-align: center;
  user-select: none;
}
.tiles button[data-body="coal"] { color: white }

/* A set handbrake gives a tile a frame, in the colors of its sign in the close-up. */
.tiles .handbraked { box-shadow: inset 0 0 0 1.5px var(--brake), 0 0 0 1.5px var(--ink); z-index: 1 }

@media (max-width: 1139px) {
  section { gap: 10px }
  .sliders input { height: 34px }
  .tiles { grid-template: none / repeat(10, minmax(0, 1fr)); grid-auto-rows: 30px; gap: 3px }
}
