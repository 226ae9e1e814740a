.paint { fill: var(--paint) }
.iron { fill: var(--ink) }
.brass { fill: #e2b23a }
.plate { fill: var(--paper) }
.log, .seam { stroke: rgb(0 0 0 / 0.3) }
.shine { stroke: rgb(255 255 255 / 0.5); stroke-width: 2.5; stroke-linecap: round }
.wheel { fill: #e9dcc0; stroke: var(--ink); stroke-width: 1.1 }
.wheel circle { stroke-width: 2.2 }
text { fill: var(--ink); font-size: 8px; font-weight: 700; text-anchor: middle }
