// A pointer pulls a vehicle as if by an elastic band. The further ahead of it the pointer gets, the
// harder it pulls.
import ./rail { Pose }
import ./railway { Hand }

// The band is at full stretch when it spans this share of the picture.
const full_stretch = 0.55

pub type Picture = closeup | overview

// Where a mouse, a finger or a pen is on the table. `span` is how many millimeters its picture
// shows across.
pub data Pointer { id: Int, picture: Picture, span: F64, place: Pose }

pub type Grip {
  pub readonly vehicle: Int,
  pub readonly pointer: Pointer,
  // How far to the right of its middle the vehicle was picked up.
  offset: F64,
}

pub fn Grip.new(vehicle: Int, poses: [Pose], pointer: Pointer) -> Grip {
  Grip { vehicle, pointer, offset: pointer.place.x - poses[vehicle].x }
}

// Follows its own pointer, and returns false for any other.
pub fn Grip.follow(edit self, pointer: Pointer) -> Bool {
  if pointer.id != @pointer.id { return false }
  @pointer = pointer
  true
}

// How far the band is stretched, from -1 for a full pull to the left, to 1.
pub fn Grip.strain(self, poses: [Pose]) -> F64 {
  lead = @pointer.place.x - @offset - poses[@vehicle].x
  (lead / (full_stretch * @pointer.span)).clamp(-1.0, 1.0)
}

pub fn Grip.hand(self, poses: [Pose]) -> Hand {
  Hand { vehicle: @vehicle, effort: (@strain(poses) * 1000.0).round().to_int_clamped(-1000, 1000) }
}
