// The landscape and the track in the close-up, in millimeters.
import ./camera { placement }
import ./rail { Rail }
import ./track

const tree_count = 44

pub view Scenery(rail: Rail) {
  live points = rail.points.map(pose => "{pose.x.round_to(1)} {-pose.height.round_to(1)}").join(" ")
  live left_end = rail.at_post(0)
  live right_end = rail.at_post(track.post_count - 1)
  live ground = "M -900 900 V {-@left_end.height} L {@points} H {track.length + 900} V 900 Z"

  for number in 0..tree_count { <Tree rail={rail} number={number}/> }
  <path class="meadow" transform="translate(0 -24)" d={@ground}/>
  <path class="ground" d={@ground}/>
  <path class="ballast" transform="translate(0 7)" d="M {@points}"/>
  <path class="sleepers" transform="translate(0 4.5)" d="M {@points}"/>
  <path class="rail" transform="translate(0 1.2)" d="M {@points}"/>
  <g transform={placement(@left_end)}><BufferStop/></g>
  <g transform="{placement(@right_end)} scale(-1 1)"><BufferStop/></g>
}

// A tree's number scatters its place and its size, in the same way on every visit.
view Tree(rail: Rail, number: Int) {
  live foot = rail.at(F64(number * track.length / tree_count + number * number * 37 % 170))
  live size = 0.7 + F64(number * 7 % 5) / 10.0

  <g class="tree" transform="translate({@foot.x} {-@foot.height - 20.0}) scale({@size})">
    <rect x="-2.5" y="-30" width="5" height="34"/>
    if number % 3 == 0 {
      <path d="M -22 -20 L -9 -44 H -16 L 0 -78 L 16 -44 H 9 L 22 -20 Z"/>
    } else {
      <circle cy="-48" r="23"/>
    }
    if number % 3 == 1 {
      <path class="cloud" d="M 50 -72 a 9 9 0 0 1 8 -13 a 15 15 0 0 1 28 -3 a 10 10 0 0 1 14 16 Z"/>
    }
  </g>
}

view BufferStop() {
  <path class="ram" d="M 0 -15 H 38 M 38 -21 v 12"/>
  <path class="buffer-stop" d="M -30 0 L -8 -32 H 2 V 0 Z"/>
}
