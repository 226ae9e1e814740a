// One wagon, or the engine, and how it answers to the forces on it. The units are those of
// coupling.stet, in which a speed of 1,000 is a millimeter a second.
import ./coupling { millimeter, newton }
import ./track { Track }

pub const length = 72 * millimeter

// The middle of a vehicle can go no further than these.
pub const first_position = length / 2
pub const last_position = track.length * millimeter - length / 2

// A vehicle meets the spring of a buffer stop this far before the end.
pub const buffer_travel = 40 * millimeter

// This is about a twelfth of the Earth's gravity, so that the eye can follow a rolling train.
const gravity = 800
const rolling_resistance = 16

pub table Cargo | label: Str | grams: Int {
  empty         | "Empty"    | 80
  timber        | "Timber"   | 120
  oil           | "Oil"      | 160
  coal          | "Coal"     | 200
}

pub type Body = engine | wagon(Cargo)

pub fn Body.grams(self) -> Int {
  match self {
    :engine => 160
    :wagon(cargo) => cargo.grams
  }
}

pub fn Body.kind(self) -> Text {
  match self {
    :engine => "engine"
    :wagon(cargo) => cargo.name
  }
}

// Which of a vehicle's brakes is on, and how hard that resists its rolling.
pub table Brake | force: Size {
  off           | 0
  air           | newton / 10
  hand          | 3 * newton / 10
  engine        | newton
}

pub type Position = Int where first_position <= it <= last_position

// Nothing can cross more than the whole track in one step.
pub type Speed = Int where -last_position <= it <= last_position

// Speeds and forces are positive to the right.
pub data Vehicle { body: Body, position: Position, speed: Speed = 0 }

// A hand or a motor, which tries to move a vehicle at `speed`, and has only so much strength.
pub data Drive { vehicle: Int, speed: Int, strength: Size }

// The force that a drive exerts on a vehicle that's going at `speed`.
pub fn Drive.force(self, speed: Int) -> Int {
  claim -@strength <= result <= @strength
  claim if @strength > 0 {
    (result > 0) == (speed < @speed) and (result < 0) == (speed > @speed)
  }

  grip = 30
  ((@speed - speed) * grip).clamp(-@strength, @strength)
}

// Its speed after a millisecond of `force`, with the slope, the buffer stops, friction and a brake.
pub fn Vehicle.speed_after(self, force: Int, on: Track, brake: Brake = :off) -> Int {
  spec grade = on.grade(@position / millimeter)
  spec is_off_buffers = @buffer_squeeze() == 0
  spec friction = 16 + brake.force / @body.grams()

  // On the level, a force acts by Newton's law, give or take friction.
  claim if is_off_buffers and grade == 0 {
    -friction <= result - @speed - force / @body.grams() <= friction
  }

  // On a hill it acts just the same, and gravity adds 0.8 m/s² for each unit of slope.
  claim if is_off_buffers {
    -friction <= result - @speed - force / @body.grams() + grade / 1250 <= friction
  }

  // A standing vehicle stays exactly still until the other forces overcome its brake and friction.
  claim if is_off_buffers and @speed == 0 {
    (result == 0) == (-friction <= force / @body.grams() - grade / 1250 <= friction)
  }

  // Left to itself, it never picks up speed except downhill, or away from a buffer stop.
  claim if force == 0 and result > max(@speed, 0) { grade < 0 or @buffer_squeeze() > 0 }
  claim if force == 0 and result < min(@speed, 0) { grade > 0 or @buffer_squeeze() < 0 }

  downhill = -gravity * on.grade(@position / millimeter) / 1_000_000
  speed = @speed + (force + @buffer_force()) / @body.grams() + downhill
  resistance = rolling_resistance + brake.force / @body.grams()
  speed - speed.clamp(-resistance, resistance)
}

// This compares a braked vehicle with the same one rolling free, under the same forces.
pub proof fn a_brake_only_resists(rolling: Vehicle, force: Int, on: Track, brake: Brake) {
  spec free = rolling.speed_after(force, on)
  spec braked = rolling.speed_after(force, on, brake: brake)

  // It never sets a vehicle moving, speeds it up or turns it round.
  claim 0 <= braked <= free or free <= braked <= 0

  // Unless it stops the vehicle, it resists with all of its force, whatever the load. The figures
  // are written out, so that a slip in the table can't change them too.
  spec rated = match brake {
    :off => 0
    :air => 100_000
    :hand => 300_000
    :engine => 1_000_000
  }

  claim free.abs() - braked.abs() == min(free.abs(), rated / rolling.body.grams())
}

// The speeds of two vehicles that are touching. If they were closing, they now go on together.
pub fn speeds_after_meeting(left: Vehicle, right: Vehicle) -> (Speed, Speed) {
  claim left.body.grams() * (left.speed - result.0) == right.body.grams() * (result.1 - right.speed)

  // They never stick or rebound, so a meeting can't be a source of energy.
  claim if left.speed <= right.speed { result == (left.speed, right.speed) }
  claim if left.speed > right.speed { right.speed <= result.1 <= result.0 <= left.speed }

  // They're left closing at under half a millimeter a second.
  claim result.0 - result.1 < 500

  // Rounding this once, and not each speed, keeps their momentum exactly.
  share = max(left.speed - right.speed, 0) / (left.body.grams() + right.body.grams())
  (left.speed - share * right.body.grams(), right.speed + share * left.body.grams())
}

// How far a buffer stop is pushed in by it. That's positive at the left end, and negative at the
// right.
pub fn Vehicle.buffer_squeeze(self) -> Int {
  claim (result > 0) == (@position - length / 2 < 40 * millimeter)
  claim (result < 0) == (@position + length / 2 > (track.length - 40) * millimeter)

  @position.clamp(first_position + buffer_travel, last_position - buffer_travel) - @position
}

// A buffer stop is soft and well damped, and never pulls.
fn Vehicle.buffer_force(self) -> Int {
  squeeze = @buffer_squeeze()
  force = squeeze / 5 - 5 * @speed
  if squeeze > 0 { max(force, 0) } else if squeeze < 0 { min(force, 0) } else { 0 }
}
