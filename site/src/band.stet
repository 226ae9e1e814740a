// The elastic band between a held vehicle and the pointer. It reddens as the pull nears a snatch.

pub view Band(from: (F64, F64), to: (F64, F64), strain: F64) {
  live hue = max(0.0, 130.0 - 300.0 * strain.abs()).round()

  <g
    class="band"
    stroke="hsl({@hue} 75% 36%)"
    stroke-width="2.5"
    stroke-linecap="round"
    fill="white"
  >
    <line x1={from.0} y1={from.1} x2={to.0} y2={to.1}/>
    <circle cx={from.0} cy={from.1} r="2.5"/>
    <circle cx={to.0} cy={to.1} r="6"/>
  </g>
}
