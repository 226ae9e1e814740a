// Where the track lies on the table, for drawing. It's worked out from the same grades that the
// wagons feel, so they roll down the hills that are shown.
import ./coupling { millimeter }
import ./track { Track }
import ./train { Train, pitch }

// The millimeters of track between one point of the rail and the next.
const spacing = 20

// A place in millimeters, and the slope there in radians.
pub data Pose { x: F64, height: F64, slope: F64 = 0.0 }

pub fn Pose.toward(self, other: Pose, share: F64) -> Pose {
  Pose {
    x: @x + (other.x - @x) * share,
    height: @height + (other.height - @height) * share,
    slope: @slope + (other.slope - @slope) * share,
  }
}

// The place that's this far above it, square to the track.
pub fn Pose.raised(self, by: F64) -> Pose {
  Pose { x: @x - by * @slope.sin(), height: @height + by * @slope.cos(), slope: @slope }
}

pub fn Pose.distance_to(self, other: Pose) -> F64 { (other.x - @x).hypot(other.height - @height) }

pub type Rail { pub readonly points: List<Pose> }

pub fn Rail.new(bent: Track) -> Rail {
  var pose = Pose { x: 0.0, height: F64(bent.heights[0]) }
  var points: List<Pose> = [pose]
  for along in spacing..=track.length by spacing {
    slope = slope_at(bent, along - spacing / 2)
    pose.x += F64(spacing) * slope.cos()
    pose.height += F64(spacing) * slope.sin()
    pose.slope = slope_at(bent, along)
    points.push(pose)
  }

  // Bending a track draws both its ends in.
  inset = (F64(track.length) - pose.x) / 2.0
  for edit point in points { point.x += inset }

  Rail { points }
}

fn slope_at(bent: Track, along: Int) -> F64 { (F64(bent.grade(along)) / 1e6).asin() }

pub fn Rail.at(self, along: F64) -> Pose {
  steps = along / F64(spacing)
  index = steps.floor().to_int_clamped(0, @points.size - 2)
  @points[index].toward(@points[index + 1], steps - F64(index))
}

pub fn Rail.at_post(self, post: Int) -> Pose { @at(F64(post * track.span)) }

// Where each vehicle stands.
pub fn Rail.poses(self, train: Train) -> List<Pose> {
  train.vehicles.map(vehicle => @at(millimeters(vehicle.position)))
}

pub fn millimeters(nanometers: Int) -> F64 { F64(nanometers) / F64(millimeter) }

// A coupling is halfway between its two vehicles. If they're far apart, it goes with the one ahead.
pub fn Rail.at_coupling(self, train: Train, number: Int) -> Pose {
  (ahead, behind) = (train.vehicles[number - 1].position, train.vehicles[number].position)
  @at(millimeters(ahead + min((behind - ahead) / 2, pitch)))
}

// The number of the vehicle that's nearest to `x`.
pub fn nearest(poses: [Pose], x: F64) -> Int {
  var best = 0
  for number, pose in poses {
    if (pose.x - x).abs() < (poses[best].x - x).abs() { best = number }
  }

  best
}
