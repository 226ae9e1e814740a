// What the close-up shows of the table.
import ./rail { Pose, Rail }
import ./track

pub const height = 196.0
const eye_level = 116.0

// This is how many of the picture's units there are to a millimeter.
const zoom = 1.25

// The camera leans by this share of the slope, which keeps a train on a hill in the picture.
const lean = 0.55

// A vehicle needs this many millimeters above the rail for its arrow. Its couplings' words need so
// many below, and to each side.
const headroom = 74.0
const footroom = 37.0
const elbow_room = 80.0

// `along` is the point of the track that it looks at, and `focus` is where that is on the table.
pub data Camera { along: F64, focus: Pose, width: F64 }

pub fn Camera.new(rail: Rail, along: F64, width: F64) -> Camera {
  // Near an end of the track it stops short, so as not to show a stretch of bare table.
  reach = width / zoom / 2.0
  aim = along.clamp(reach - 60.0, F64(track.length) - reach + 60.0)

  middle = rail.at(aim)
  (left, right) = (rail.at(aim - reach + 60.0), rail.at(aim + reach - 60.0))
  focus = Pose {
    x: middle.x,
    height: (left.height + 3.0 * middle.height + right.height) / 5.0,
    slope: lean * (right.height - left.height).atan2(right.x - left.x),
  }

  // On a sharp hump or in a dip, it moves up or down just enough to keep its subject in the
  // picture.
  top = height_above(focus, rail.at(along).raised(headroom))
  feet = [-elbow_room, 0.0, elbow_room].map(side => rail.at(along + side).raised(-footroom))
  var lift = max(0.0, top - eye_level / zoom)
  for foot in feet {
    lift = min(lift, height_above(focus, foot) + (height - eye_level) / zoom)
  }

  Camera { along: aim, focus: focus.raised(lift), width }
}

// This is measured square to the camera's lean.
fn height_above(focus: Pose, place: Pose) -> F64 {
  (place.height - focus.height) * focus.slope.cos() - (place.x - focus.x) * focus.slope.sin()
}

// Moves the camera's aim toward its subject. It lags a little, so that a jolt moves the wagon and
// not the picture, but it hurries after a wagon that's getting away.
pub fn glide(aim: F64, subject: F64, milliseconds: F64) -> F64 {
  lag = max(60.0, 250.0 - 2.0 * (aim - subject).abs())
  subject + (aim - subject) * (-milliseconds / lag).exp()
}

// The SVG transform from the table's millimeters to the picture.
pub fn Camera.transform(self) -> Text {
  "translate({@width / 2.0} {eye_level}) scale({zoom}) rotate({@focus.slope.to_degrees().round_to(2)}) "
    + "translate({-@focus.x.round_to(2)} {@focus.height.round_to(2)})"
}

// The place on the table that's drawn at this point of the picture.
pub fn Camera.place_at(self, x: F64, y: F64) -> Pose {
  (across, up) = ((x - @width / 2.0) / zoom, (eye_level - y) / zoom)
  (sine, cosine) = (@focus.slope.sin(), @focus.slope.cos())
  Pose {
    x: @focus.x + across * cosine - up * sine,
    height: @focus.height + across * sine + up * cosine,
  }
}

// How many millimeters the picture shows across.
pub fn Camera.span(self) -> F64 { @width / zoom }

// Whether something that's this far along the track may be in the picture.
pub fn Camera.shows(self, along: F64) -> Bool { (along - @along).abs() < @span() / 2.0 + 130.0 }

// The SVG transform that stands a drawing on the track.
pub fn placement(pose: Pose) -> Text {
  degrees = -pose.slope.to_degrees()
  "translate({pose.x.round_to(2)} {-pose.height.round_to(2)}) rotate({degrees.round_to(2)})"
}
