svg { background: var(--sky); touch-action: none }
.ground { fill: var(--grass) }
.rail { fill: none; stroke: #5d4a36; stroke-width: 2.4 }
.buffer-stop { fill: #b3312a }
.vehicle { fill: var(--paint); cursor: grab }
.spotlight { fill: white; opacity: 0.7 }
.chosen { fill: var(--ink) }
