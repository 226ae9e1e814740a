.meadow { fill: #c3d6a5 }
.ground { fill: var(--grass) }
.ballast, .sleepers, .rail { fill: none }
.ballast { stroke: #dccaa2; stroke-width: 13 }
.sleepers { stroke: #8a6540; stroke-width: 4.5; stroke-dasharray: 8 10 }
.rail { stroke: #55504a; stroke-width: 2.4 }
.tree { fill: #b4d0b4 }
.tree rect { fill: #bdb79c }
.tree path { fill: #a3c4b0 }
.tree .cloud { fill: white }
.ram { stroke: #55504a; stroke-width: 4; stroke-linecap: round }
.buffer-stop { fill: #b3312a }
