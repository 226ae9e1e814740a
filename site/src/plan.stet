// Where things go in the picture of the whole line.
import ./rail { Pose }
import ./screen
import ./track

pub const height = 164.0
const margin = 22.0

// A track of no height is drawn at `floor`, and it rises by `lift` for each millimeter.
const floor = 130.0
const lift = 0.1

// A wagon is drawn as a box, whose top is this far above the rail.
pub const wagon_top = 8.0
pub const wagon_height = 6.5
const wagon_middle = wagon_top - wagon_height / 2.0

// How far across the picture a millimeter goes.
pub live scale = (screen.width - 2.0 * margin) / F64(track.length)

pub fn x_of(pose: Pose) -> F64 { (margin + pose.x * @scale).round_to(2) }
pub fn y_of(pose: Pose) -> F64 { (floor - pose.height * lift).round_to(2) }

pub fn place_at(x: F64, y: F64) -> Pose {
  Pose { x: (x - margin) / @scale, height: (floor - y) / lift }
}

// On a narrow screen the line is squeezed sideways, which makes its slopes steeper.
fn tilt(pose: Pose) -> F64 { -(pose.slope.tan() * lift / @scale).atan() }

pub fn placement(pose: Pose) -> Text {
  "translate({x_of(pose)} {y_of(pose)}) rotate({tilt(pose).to_degrees().round_to(1)})"
}

// How far a point of the picture is from the middle of a wagon that stands at `pose`.
pub fn distance_to_wagon(pose: Pose, x: F64, y: F64) -> F64 {
  angle = tilt(pose)
  (x_of(pose) + wagon_middle * angle.sin() - x).hypot(y_of(pose) - wagon_middle * angle.cos() - y)
}
