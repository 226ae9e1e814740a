// Energy isn't gained, on hills, at the buffer stops, or as couplings part and latch.
//
// The sums are in millijoules, meters, kilograms and seconds, and have their own figures for
// gravity and the springs. A nudge gives a coal wagon 36 mJ.
import ./coupling { Play, millimeter }
import ./track { Bend, Distance, Track, bent_by }
import ./train { Loads, Train }
import ./vehicle { Brake, Cargo, Vehicle }

const gravity = 0.8
const coupling_stiffness = 500.0
const buffer_stiffness = 200.0

// Speeds are whole numbers, and a wagon that turns round within a step meets friction only one way.
// That's worth under a millionth of a millijoule for each wagon, and shows only if they barely
// move.
const rounding = 1e-5

// How high the track is at each millimeter along it.
fn survey(on: Track) -> List<F64> {
  var heights: List<F64> = [0.0]
  for along in 0..track.length { heights.push(heights[along] + F64(on.grade(along)) / 1e9) }

  heights
}

fn kilograms(vehicle: Vehicle) -> F64 { F64(vehicle.body.grams()) / 1000.0 }

fn in_spring(stiffness: F64, travel: F64) -> F64 { 500.0 * stiffness * max(travel, 0.0).pow(2.0) }

fn of_motion(train: Train) -> F64 {
  train.vehicles.sum(it => 500.0 * kilograms(it) * (F64(it.speed) / 1e6).pow(2.0))
}

// A speed is that of the step just taken, so this takes each vehicle where it was halfway through.
fn stored(train: Train, heights: [F64]) -> F64 {
  var sum = 0.0
  for rolling in train.vehicles {
    along = rolling.position - rolling.speed / 2
    (mark, share) = (along / millimeter, F64(along % millimeter) / 1e6)
    height = heights[mark] + (heights[mark + 1] - heights[mark]) * share
    sum += 1000.0 * kilograms(rolling) * gravity * height
    sum += in_spring(buffer_stiffness, (F64(along) / 1e9 - 5.0).abs() - 4.924)
  }

  for joint in train.couplings() {
    travel = F64(joint.extension - joint.speed / 2).abs() / 1e9 - F64(joint.play) / 2000.0
    if not joint.is_parted() { sum += in_spring(coupling_stiffness, travel) }
  }

  sum
}

type Event = left_buffer | right_buffer | parting | latching

// Runs a train, and expects that its energy never climbs back from the least that it has had.
// Returns what happened on the way. The brakes repeat `pattern` along the train.
fn coast(take train: Train, on: Track, milliseconds: Int, pattern: [Brake] = [:off]) -> Set<Event> {
  brakes = List.filled_by(train.vehicles.size, n => pattern[n % pattern.size])
  heights = survey(on)
  var events = Set<Event>(), least = F64.max_value(), most_motion = 0.0, partings = 0
  for _ in 0..milliseconds {
    train.step(on, [], brakes)
    motion = of_motion(train)
    energy = motion + stored(train, heights)
    least = min(least, energy)
    most_motion = max(most_motion, motion)

    // A spring bites partway through a step. That's out by up to k v² dt² / 8, which for two empty
    // wagons is a third of a percent of their motion.
    expect energy - least <= most_motion / 300.0 + rounding

    now_parted = train.couplings().count(it => it.is_parted())
    if now_parted > partings { events.add(:parting) }
    if now_parted < partings { events.add(:latching) }
    partings = now_parted
    if train.vehicles[0].buffer_squeeze() > 0 { events.add(:left_buffer) }
    if train.vehicles[train.wagon_count()].buffer_squeeze() < 0 { events.add(:right_buffer) }
  }

  events
}

type Knock = Int where -2_000_000 <= it <= 2_000_000

type Treatment = free | braked | uncoupled

test "a free, braked or uncoupled train gains no energy, wherever it's knocked on any track" (
  bends: List<Bend>,
  loads: Loads,
  play: Play,
  middle: Distance,
  at: u8,
  speed: Knock,
  pattern: [Brake; 5],
  cuts: [u8; 3],
) {
  set_time_limit(120s)
  var train = Train(loads, play, middle), brakes: List<Brake> = [:off]
  train.knock(Int(at) % train.vehicles.size, speed)
  match each(Treatment.all) {
    :free => {}
    :braked => brakes = pattern
    :uncoupled => {
      for cut in cuts { train.uncouple(Int(cut) % loads.size + 1) }
    }
  }

  _ = coast(train, bent_by(bends), 8000, pattern: brakes)
}

test "sixty wagons gain no energy as they run off the highest hump into a buffer stop" {
  set_time_limit(120s)
  (middle, buffer) = each((3600, Event.left_buffer), (6400, Event.right_buffer))
  loads = List.filled_by(60, n => if n % 7 == 3 { Cargo.empty } else { Cargo.coal })
  hump = Track.through([0, 150, 300, 450, 650, 1000, 650, 450, 300, 150, 0])
  expect coast(Train(loads, each(0, 16), middle), hump, 10_000).has(buffer)
}

test "a train gains no energy by parting, bouncing off a buffer stop and latching again" {
  set_time_limit(120s)
  (struck, speed, middle, buffer) =
    each((0, -2_000_000, 1000, Event.left_buffer), (3, 2_000_000, 9000, Event.right_buffer))
  bowl = Track.through([350, 0, 0, 0, 0, 0, 0, 0, 0, 0, 350])
  var train = Train(List.filled(3, each(Cargo.empty, Cargo.coal)), each(0, 16), middle)
  train.knock(struck, speed)
  events = coast(train, bowl, 10_000)
  expect events.has(:parting) and events.has(buffer) and events.has(:latching)
}

test "a train gains no energy when a snatch makes its wagons hit each other" {
  set_time_limit(120s)
  loads = List.filled_by(12, n => if n % 3 == 0 { Cargo.empty } else { Cargo.coal })
  var train = Train(loads, each(10, 16), 5000)
  train.knock(each(4, 5, 6), each(-2_000_000, 2_000_000, 4_000_000))
  _ = coast(train, Track.level(), 8000)
}
