svg { background: var(--sky) }
.ground { fill: var(--grass) }
.rail { fill: none; stroke: #5d4a36; stroke-width: 2.4 }
.buffer-stop { fill: #b3312a }
.vehicle { fill: var(--paint) }
