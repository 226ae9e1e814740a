.mark { fill: var(--state); stroke: var(--state); stroke-linecap: round; stroke-linejoin: round }
.mark[data-state="slack"] { fill: var(--paper) }
.mark[data-state="parted"] { stroke-width: 2.8 }
svg { display: inline; vertical-align: -3px }
.wedge { fill: var(--ink) }
