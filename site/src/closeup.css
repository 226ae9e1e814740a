svg {
  background: linear-gradient(#c9e3ee, #f3f4e2);
  touch-action: pan-y;
}

.vehicle { cursor: grab }
.chosen { fill: var(--ink) }
.loop { fill: var(--paper); stroke: var(--state); stroke-width: 2.2 }
.pin { fill: var(--ink) }
.pin path { stroke: var(--ink); stroke-width: 1.5 }
.burst { fill: #fff3b8; stroke: var(--state); stroke-width: 1.6; stroke-linejoin: round }

.tag rect { fill: var(--state) }
.tag text { fill: white; font-size: 9px; font-weight: 600; text-anchor: middle }
[data-state="slack"] .tag rect { fill: rgb(255 252 244 / 0.6) }
[data-state="slack"] .tag text { fill: var(--ink); font-weight: 400 }

.brake rect { fill: var(--brake); stroke: var(--ink) }
.brake text { fill: var(--ink); font-size: 8.5px; font-weight: 700; text-anchor: middle }
[data-brake="hand"] rect { fill: var(--ink) }
[data-brake="hand"] text { fill: var(--brake) }
