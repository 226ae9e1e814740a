import ./track { Bend, bent_by }

fn railway_carrying(loads: Loads, play: Play = 10, middle: Int = 5000) -> Railway {
  Railway(Layout { track: Track.level(), loads, play, middle })
}

type FewLoads = List<Cargo> where 1 <= it.size <= 5

test "a snatch parts a standing train, and a nudge doesn't" (loads: FewLoads, play: Play, at: u8) {
  number = Int(at) % (loads.size + 1)
  var nudged = railway_carrying(loads, play: play)
  var snatched = copy nudged
  nudged.nudge(number, if at < 128 { :left } else { :right })
  nudged.run(500)
  expect not nudged.recorder.has_seen_tear

  snatched.snatch(number)
  snatched.run(25)
  expect snatched.train.partings() != [] and snatched.recorder.has_seen_tear
}

// Nudges a copy of a railway, and returns the hardest pull while the bump runs through it.
fn pull_of_nudge(take railway: Railway, number: Int, direction: Direction) -> Int {
  railway.nudge(number, direction)
  railway.run(3000)
  expect not railway.recorder.has_seen_tear
  railway.recorder.hardest_pull
}

// With much free play, a few wagons may still be creeping, at under a centimeter a second.
fn is_standing(railway: Railway) -> Bool {
  railway.train.vehicles.all(it => it.speed.abs() < 10_000)
}

// The wagons that hang down each side already pull with over a newton. In a search of about
// 13,000 other layouts, the hardest that a nudge pulled a standing train was 5.37 N.
test "no nudge parts sixty coal wagons over the highest hump, though it comes near" {
  set_time_limit(120s)
  hump = Track.through([0, 0, 0, 350, 650, 1000, 650, 350, 0, 0, 0])
  loads = List.filled(60, Cargo.coal)
  railway = Railway(Layout { track: hump, loads, play: each(0, 4, 16), middle: 5000 })
  expect is_standing(railway)

  var hardest = 0
  for number in 0..=60 {
    for direction in Direction.all {
      hardest = max(hardest, pull_of_nudge(railway, number, direction))
    }
  }

  expect 5 * newton < hardest < 5_300_000
}

type Length = Int where 1 <= it <= train.max_wagons

// A few loads are repeated, since a generated list is seldom as long as a real train.
test "any train, braked or not, is set up whole, and if it's standing, a nudge doesn't part it" (
  bends: List<Bend>,
  pattern: FewLoads,
  length: Length,
  play: Play,
  middle: Distance,
  is_closed_up: Bool,
  braked: (u8, u8),
  lever: Lever,
  at: u8,
  direction: Direction,
) {
  set_time_limit(120s)
  has_brakes = each(false, true)
  loads = List.filled_by(length, index => pattern[index % pattern.size])
  var layout = Layout { track: bent_by(bends), loads, play, middle, is_closed_up }
  if has_brakes {
    layout.handbrakes = Set.of(List.filled_by(braked.1, n => (braked.0 + n) % length + 1))
  }

  var railway = Railway(layout)
  expect railway.train.partings() == []
  if not is_standing(railway) { return }
  if has_brakes {
    railway.lever = lever
    railway.run(50 * length)
  }

  _ = pull_of_nudge(railway, Int(at) % (length + 1), direction)
}

// The coal that hangs down the hill pulls with 1.5 N, and the stalled engine adds 2 N to that.
test "a nudge doesn't part a train that hangs from its handbrakes, unless the engine is pulling too" {
  (throttle, is_parted) = each((Throttle.off, false), (Throttle.ahead, true))
  var railway = Railway(Layout {
    track: Track.through([0, 0, 0, 0, 300, 650, 1000, 1000, 1000, 1000, 1000]),
    loads: List.filled(60, Cargo.coal),
    play: 16,
    middle: 5500,
    handbrakes: Set.of(List.filled_by(25, n => 36 + n)),
  })

  railway.throttle = throttle
  railway.run(15_000)
  expect is_standing(railway) and not railway.recorder.has_seen_tear
  railway.nudge(30, :left)
  railway.run(3000)
  expect railway.recorder.has_seen_tear == is_parted
}

test "the longest and heaviest train starts without parting" {
  loads = List.filled(60, Cargo.coal)
  var railway =
    Railway(Layout { track: Track.level(), loads, play: 16, middle: 9000, is_closed_up: true })
  railway.throttle = :ahead
  railway.run(9000)
  expect railway.train.vehicles[60].speed < 0
  expect not railway.recorder.has_seen_tear
}

test "the engine shuts off at the buffer stop, and can back away from it" {
  var railway = railway_carrying([:oil, :oil], middle: each(0, 10_000))
  is_at_left = railway.layout.middle == 0
  railway.throttle = if is_at_left { :ahead } else { :back }
  railway.run(100)
  expect railway.throttle != :off
  railway.run(400)
  expect railway.throttle == :off

  railway.throttle = if is_at_left { :back } else { :ahead }
  railway.run(1000)
  expect railway.throttle != :off
}

test "a gentle hand tows the whole train, and a violent one parts it" {
  var gentle = railway_carrying(List.filled(10, Cargo.coal))
  var violent = copy gentle
  start = gentle.train.vehicles[0].position
  gentle.run(3000, hand: Hand { vehicle: 10, effort: 80 })
  expect gentle.train.partings() == []
  expect 500 < (gentle.train.vehicles[0].position - start) / coupling.millimeter < 700

  violent.run(200, hand: Hand { vehicle: 10, effort: 1000 })
  expect violent.train.partings().has(10)
}

test "a new train lies quietly on a hill" {
  track = Track.through([0, 0, 0, 0, 250, 500, 250, 0, 0, 0, 0])
  var railway = Railway(Layout { track, loads: List.filled(40, Cargo.oil), play: 10, middle: 5000 })
  railway.run(200)
  expect railway.recorder.bangs == [] and railway.train.coupling(20).state() == :stretched
}

test "a load is still there when the train is set up again" {
  var railway = railway_carrying([:oil, :oil])
  railway.load(2, :timber)
  for built in [railway, Railway(railway.layout)] {
    expect built.train.vehicles.map(it => it.body) == [:engine, :wagon(:oil), :wagon(:timber)]
  }
}

test "a snatch in the middle of a coal train keeps its momentum, though the wagons hit each other" {
  var railway = railway_carrying(List.filled(40, Cargo.coal), play: 16)
  railway.snatch(20)
  railway.run(150)

  // It's given 200 g at 2 m/s, and friction takes about a fiftieth of that.
  momentum = railway.train.vehicles.sum(it => it.body.grams() * it.speed)
  expect -400_000_000 <= momentum < -385_000_000
}

test "the engine can back up to a wagon that has run away to the buffer stop" {
  track = Track.through([300, 300, 300, 300, 300, 300, 300, 300, 300, 200, 0])

  // From here, its air brake stops it just as it meets the buffer stop.
  var railway = Railway(Layout { track, loads: [:coal, :coal, :coal], play: 10, middle: 5700 })
  railway.snatch(3)
  railway.run(30_000)
  expect railway.train.partings() == [3] and railway.train.vehicles[3].buffer_squeeze() < 0

  railway.throttle = :back
  railway.run(1000)
  expect railway.throttle == :back
  railway.run(22_000)
  expect railway.train.partings() == [] and railway.throttle == :off
}
