.pole { stroke: #8fae6e; stroke-width: 3 }
.knob { fill: #5d4a36; cursor: ns-resize; outline: none }
.reach { fill: transparent }
.face { fill: var(--paper); stroke: #5d4a36; stroke-width: 1.2 }
.knob:hover .face { fill: #ffe9a8 }
.knob:focus-visible .face { fill: #ffe9a8; stroke: var(--ink); stroke-width: 3 }
