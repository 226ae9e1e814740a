section { display: grid; align-content: space-between }

header, footer {
  display: flex;
  flex-wrap: wrap;
  align-items: baseline;
  justify-content: space-between;
  gap: 2px 16px;
  padding: 8px 14px 2px;
  font-variant-numeric: tabular-nums;
}

footer { padding-block: 0 8px; color: var(--muted-foreground); font-size: 0.78rem }
footer b { color: var(--ink) }
.records { display: flex; flex-wrap: wrap; gap: 2px 16px }

.key { display: flex; flex-wrap: wrap; gap: 0 12px; font-size: 0.8rem }
.swatch { display: inline-block; width: 16px; height: 2px; background: var(--ink); vertical-align: 3px }

.tally { display: flex; flex-wrap: wrap; gap: 0 12px; margin: 0; padding: 0 }
.tally li { display: block; white-space: nowrap }
.tally b { display: inline-block; min-width: 2.2ch; text-align: right }

.rule { fill: none; stroke: #e9dfc8 }
text { fill: var(--muted-foreground); font-size: 11px }
.time { text-anchor: middle }
.place { text-anchor: end }
.load { fill: var(--paint) }
.chosen { fill: var(--ink) }

/* Smoothed edges would leave a pale seam between one stroke and the next. */
.ink { stroke: var(--state); shape-rendering: crispEdges }
.ink[data-shade="0"] { stroke-opacity: 0.13 }
.ink[data-shade="1"] { stroke-opacity: 0.32 }
.ink[data-shade="2"] { stroke-opacity: 0.65 }
.ink[data-shade="4"] { stroke: color-mix(in srgb, var(--state) 65%, black) }
.ink[data-state="parted"] { stroke-opacity: 1 }

/* A row is 1 high. */
.braking { stroke: var(--ink); stroke-opacity: 0.8; stroke-width: 0.22 }
