// Whole railways under their brakes.
import ./coupling { State, millimeter, newton }
import ./helpers { braked, coal_railway, railway_at, span }
import ./railway { Railway }
import ./scenes

fn is_still(railway: Railway) -> Bool { railway.train.vehicles.all(it => it.speed == 0) }

test "an application and its release both travel down a standing train, and move nothing" {
  var railway = coal_railway(wagons: 60)
  start = copy railway.train
  railway.lever = :train
  expect braked(railway) == [0]
  railway.run(1000)
  expect braked(railway) == span(0, 20)
  railway.lever = :off
  railway.run(1025)
  expect braked(railway) == span(21, 40)
  railway.run(2075)
  expect braked(railway) == [] and railway.train == start
  expect railway.train.couplings().all(it => it.state() == :slack)
}

fn running_train() -> Railway {
  var railway = coal_railway()
  railway.throttle = :ahead
  railway.run(6000)
  railway.throttle = :off
  railway
}

test "the engine's brake alone runs the slack in from the front, and is slow to stop the train" {
  var railway = running_train(), bunched = List<Int>()
  railway.lever = :engine
  for _ in 0..5000 {
    railway.run(1)
    expect braked(railway) == [0]

    // A running train still rattles, so only a hard push counts.
    for index, joint in railway.train.couplings() {
      if joint.force() < -3 * newton / 2 and not bunched.has(index + 1) { bunched.push(index + 1) }
    }
  }

  expect bunched[..20] == span(1, 20)
  expect 2_500_000 < railway.recorder.hardest_push < 3_500_000
  expect not is_still(railway) and not railway.recorder.has_seen_tear
}

test "the train's brakes stop it within two and a half seconds, and leave it bunched" {
  var railway = running_train()
  railway.lever = :train
  railway.run(2500)
  expect is_still(railway) and not railway.recorder.has_seen_tear
  expect railway.train.couplings().count(it => it.state() == :bunched) >= 20
}

test "an engine that pulls against the brakes draws out half the train, and stalls" {
  var railway = coal_railway()
  tail = copy railway.train.vehicles[20..]
  railway.lever = :train
  railway.run(2000)
  railway.throttle = :ahead
  for _ in 0..10_000 {
    railway.run(1)
    expect railway.train.vehicles[20..] == tail
  }

  expect 14 <= railway.train.couplings().count(it => it.state() == :stretched) <= 16
  expect is_still(railway) and railway.throttle == :ahead and railway.lever == :train
}

test "a breakaway brakes the wagons but not the engine, and coupling on releases them" {
  var railway = scenes.open(:snatch)
  while railway.train.partings() == [] { railway.run(1) }
  parted_at = railway.recorder.time
  while railway.train.partings() == [1] and railway.recorder.time < 6000 {
    expect braked(railway) == span(1, min((railway.recorder.time - parted_at) / 50, 30))
    railway.run(1)
  }

  expect railway.train.partings() == [] and 4500 < railway.recorder.time < 5500
  railway.run(1499)
  expect braked(railway) == [30]
  railway.run(1)
  expect braked(railway) == []
}

test "a wagon that's snatched off brakes itself to a stand, whatever the lever says" {
  var railway = coal_railway(middle: 2500)
  start = railway.train.vehicles[30].position
  railway.snatch(30)
  while railway.train.partings() == [] { railway.run(1) }
  railway.run(49)
  expect braked(railway) == []
  railway.run(1)
  expect braked(railway) == [30]
  for _ in 0..6000 {
    railway.run(1)
    expect railway.train.vehicles[30].speed >= 0
  }

  stopped = copy railway.train.vehicles[30]
  expect stopped.speed == 0 and stopped.buffer_squeeze() == 0
  expect 3550 < (stopped.position - start) / millimeter < 3650

  railway.lever = :train
  railway.run(2000)
  expect braked(railway) == span(0, 30)
  railway.lever = :off
  railway.run(2000)
  expect braked(railway) == [30] and railway.train.vehicles[30] == stopped
}

test "a handbrake takes the air brake's place at once, and the air goes past it" {
  var railway = coal_railway(wagons: 3)
  railway.set_handbrake(2, true)
  expect railway.brakes() == [:off, :off, :hand, :off]
  railway.lever = :train
  railway.run(150)
  expect railway.brakes() == [:engine, :air, :hand, :air]
  railway.set_handbrake(2, false)
  expect railway.brakes() == [:engine, :air, :air, :air]
}

// Sets these handbrakes on ten coal wagons on a steep hill, and stands them back at their start.
fn parked(wagons: [Int]) -> Railway {
  var railway = railway_at("0.0.0.100.400.700.1000.1000.1000.1000.1000-cccccccccc-10-4500-even")
  for wagon in wagons { railway.set_handbrake(wagon, true) }
  Railway(railway.layout)
}

test "one handbrake doesn't hold ten coal wagons on a hill" {
  var railway = parked([10])
  start = railway.train.vehicles[10].position
  railway.run(5000)
  expect railway.train.vehicles[10].position < start - 500 * millimeter
}

test "two handbrakes hold them, hanging from the tail or leaning on the front, with no creep" {
  (wagons, first, last, state) =
    each(([9, 10], 1, 9, State.stretched), ([1, 2], 3, 10, State.bunched))
  var railway = parked(wagons)
  start = railway.train.vehicles.map(it => it.position)
  expect (start[5] - 4500 * millimeter).abs() < 60 * millimeter
  railway.run(60_000)
  expect railway.train.vehicles.map(it => it.position) == start
  expect span(first, last).all(n => railway.train.coupling(n).state() == state)
}
