import ./coupling { State, newton }

fn train_of(count: Int, cargo: Cargo = :oil, play: Play = 10) -> Train {
  Train(List.filled(count, cargo), play, 5000)
}

fn run(edit train: Train, milliseconds: Int, on: Track = Track.level(), drives: [Drive] = []) {
  for _ in 0..milliseconds {
    train.step(on, drives, List.filled(train.vehicles.size, Brake.off))
  }
}

fn states(train: Train) -> List<State> { train.couplings().map(it => it.state()) }

test "a train is stood where it's asked for, if it fits" {
  expect train_of(2).vehicles.map(it => it.position / millimeter) == [4900, 5000, 5100]
  closed_up = Train([:coal, :empty], 10, 0, is_closed_up: true)
  expect closed_up.vehicles.map(it => it.position / millimeter) == [136, 231, 326]
  expect closed_up.vehicles.map(it => it.body) == [:engine, :wagon(:coal), :wagon(:empty)]
  expect states(closed_up) == [:slack, :slack]
}

test "a wagon doesn't stir until the slack ahead of it has run out" {
  var train = train_of(2)
  train.knock(0, -100_000)

  // At a tenth of a millimeter each millisecond, 5 mm takes just over 50 of them.
  run(edit train, 50)
  expect train.vehicles[1..] == train_of(2).vehicles[1..]
  run(edit train, 3)
  expect states(train) == [:stretched, :slack]
  expect train.vehicles[1].speed < 0 and train.vehicles[2].speed == 0
}

test "a wagon that's jolted from one side doesn't feel the slack coupling on its other" {
  (struck, far, slack) = each((0, 2, 2), (2, 0, 1))
  var quiet = train_of(2, play: 16), has_bitten = false
  quiet.knock(struck, each(-200_000, 200_000))
  var rattling = copy quiet
  rattling.knock(far, 30_000)
  while [quiet, rattling].all(it => it.coupling(slack).state() == :slack) {
    if quiet.tension(3 - slack) != 0 { has_bitten = true }
    run(edit quiet, 1)
    run(edit rattling, 1)
    expect quiet.vehicles[1] == rattling.vehicles[1]
  }

  expect has_bitten
}

test "a bump reaches each coupling in turn, and then comes back to the first" {
  var train = train_of(20), bites = List<Int>()
  train.knock(0, -500_000)
  for _ in 0..3000 {
    before = states(train)
    run(edit train, 1)
    for index, state in states(train) {
      if before[index] == :slack and state != :slack { bites.push(index + 1) }
    }
  }

  expect bites[..20] == List.filled_by(20, index => index + 1)
  expect bites[20..].has(1)
}

test "the couplings pass momentum along, and only friction takes any away" {
  var train = Train([:coal, :empty, :timber], 6, 5000)
  train.knock(2, 600_000)
  run(edit train, 200)
  momentum = train.vehicles.sum(it => it.body.grams() * it.speed)
  expect (momentum - 80 * 600_000).abs() <= 200 * 17 * (160 + 200 + 80 + 120)
}

test "a train stretches over a hump, and bunches in a dip" {
  var over = train_of(2), under = train_of(2)
  hump = Track.through([0, 0, 0, 0, 0, 350, 0, 0, 0, 0, 0])
  dip = Track.through([350, 350, 350, 350, 350, 0, 350, 350, 350, 350, 350])
  while states(over).has(:slack) { run(edit over, 1, on: hump) }
  while states(under).has(:slack) { run(edit under, 1, on: dip) }
  expect states(over) == [:stretched, :stretched] and states(under) == [:bunched, :bunched]
}

test "a hard snatch parts the train, and pushing it together mends it" {
  var train = train_of(3)
  train.knock(0, -2_000_000)
  run(edit train, 100)
  expect states(train)[0] == :parted and train.tension(1) == 0

  // The engine flies about 40 cm, and takes over four seconds to come back.
  run(edit train, 5000, drives: [Drive { vehicle: 0, speed: 100_000, strength: newton }])
  expect not states(train).has(:parted)
}

test "the worst crash leaves the wagons in order, end to end" {
  var train = train_of(3)
  for n in 0..=3 { train.knock(n, -9_000_000_000) }
  run(edit train, 1)
  expect train.vehicles.map(it => it.position / millimeter) == [36, 108, 180, 252]
}

// At 30 mm a step, a wagon crosses the 28 mm to its neighbor before any spring has felt it.
const crash_speed = 30 * millimeter

test "a wagon that hits another goes on with it, at the speed that their weights give" {
  (struck, sign, share) = each((1, 1, 200.0 / 280.0), (2, -1, 80.0 / 280.0))
  var train = Train([:coal, :empty, :oil], 10, 5000)
  train.knock(struck, sign * crash_speed)
  run(edit train, 1)
  expect train.vehicles[2].position - train.vehicles[1].position == vehicle.length
  for n in [1, 2] {
    expect F64(train.vehicles[n].speed).is_near(F64(sign * crash_speed) * share, 300.0)
  }

  expect train.vehicles[0].speed == 0 and train.vehicles[3].speed == 0
}

test "a wagon that's hit from both sides shares its speed with each in turn" {
  var train = train_of(2)
  train.knock(0, crash_speed)
  train.knock(2, -2 * crash_speed)
  run(edit train, 1)

  // They all weigh the same. The first two meet at 15 mm a step, and the last two at -22.5.
  for n, speed in [15e6, -22.5e6, -22.5e6] {
    expect F64(train.vehicles[n].speed).is_near(speed, 300.0)
  }
}

test "a wagon that's going further in a step than the gap ahead of it isn't held back" {
  speed = each(-30 * millimeter, 30 * millimeter)
  var train = train_of(3)
  for n in 0..=3 { train.knock(n, speed) }
  run(edit train, 10)
  expect train.couplings() == train_of(3).couplings()
  expect train.vehicles[0].speed.abs() == 30 * millimeter - 10 * 16
}

type Knock = Int where -2_000_000 <= it <= 2_000_000

fn energy(train: Train) -> Int {
  train.vehicles.sum(it => it.body.grams() * it.speed * it.speed)
}

test "a train never gains energy of its own accord" (
  loads: Loads,
  play: Play,
  at: u8,
  speed: Knock,
) {
  var train = Train(loads, play, 5000)
  train.knock(Int(at) % train.vehicles.size, speed)
  given = energy(train)
  run(edit train, 300)
  expect energy(train) <= given
}

// Up to three snatches at once, which is enough to make the lightest wagons hit each other.
type Blow = Int where -6_000_000 <= it <= 6_000_000

test "on the level, only friction takes momentum away, however hard the wagons are struck" (
  loads: Loads,
  play: Play,
  blows: [(u8, Blow); 3],
) {
  var train = Train(loads, play, 5000)
  for (at, speed) in blows { train.knock(Int(at) % train.vehicles.size, speed) }

  // Friction takes up to 16 from each speed in a step, and rounding takes up to 1.
  allowance = 17 * train.vehicles.sum(it => it.body.grams())
  for _ in 0..100 {
    before = train.vehicles.sum(it => it.body.grams() * it.speed)
    run(edit train, 1)
    expect (train.vehicles.sum(it => it.body.grams() * it.speed) - before).abs() <= allowance
  }
}

test "a brake slows its own vehicle, and no other while the couplings are slack" {
  (braked, brake, loss) = each((0, Brake.engine, 6250), (1, Brake.air, 625), (2, Brake.hand, 1875))
  var train = train_of(2), brakes = List.filled(3, Brake.off)
  brakes[braked] = brake
  for n in 0..=2 { train.knock(n, 200_000) }
  for _ in 0..10 { train.step(Track.level(), [], brakes) }

  for n, rolling in train.vehicles {
    expect rolling.speed == 200_000 - 160 - if n == braked { 10 * loss } else { 0 }
  }
}
