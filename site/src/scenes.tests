import ./coupling { State }

fn state_of(railway: Railway, number: Int) -> State { railway.train.coupling(number).state() }

test "only the breakaway parts its train" {
  scene = each(Scene.hills, Scene.bounce, Scene.starting, Scene.echo, Scene.runaway, Scene.braking)
  var railway = open(scene)
  railway.run(20_000)
  expect not railway.recorder.has_seen_tear
}

test "over the hills, the train is stretched on the humps and bunched in the dips" {
  railway = open(:hills)
  expect [1, 16, 26, 36].map(n => state_of(railway, n))
    == [:bunched, :stretched, :bunched, :stretched]
}

test "there and back, the first coupling is pulled and then, much later, pushed" {
  var railway = open(:bounce)
  while state_of(railway, 1) != :stretched { railway.run(1) }
  expect railway.recorder.time < 20
  while state_of(railway, 1) != :bunched { railway.run(1) }
  expect 2000 < railway.recorder.time < 4000
}

test "the starting freight's wagons set off one at a time" {
  var railway = open(:starting), moving = 0
  while moving < 60 and railway.recorder.time < 8000 {
    railway.run(5)
    last = railway.train.vehicles.find_last_where(it => it.speed != 0) else 0
    expect last == moving or last == moving + 1
    moving = last
  }

  expect moving == 60
}

test "the heavy tail sends part of the bump back while the rest goes on" {
  var railway = open(:echo)
  while not railway.recorder.bangs.any(it => it.coupling == 30) { railway.run(20) }
  expect railway.recorder.bangs.any(it => it.coupling < 20)
}

test "the breakaway's engine is torn off, reaches the buffers and comes back" {
  var railway = open(:snatch)
  while railway.train.vehicles[0].buffer_squeeze() == 0 and railway.recorder.time < 5000 {
    railway.run(10)
  }

  expect railway.recorder.time < 5000 and railway.train.partings() == [1]
  railway.run(15_000)
  expect railway.train.partings() == []
}

test "the braking train is moving, and its slack runs in until it stands bunched" {
  var railway = open(:braking)
  expect railway.train.vehicles.all(it => it.speed < 0) and railway.lever == :train
  expect railway.train.couplings().count(it => it.state() == :bunched) < 3
  railway.run(3000)
  expect railway.train.vehicles.all(it => it.speed == 0)
  expect railway.train.couplings().all(it => it.state() == :bunched)
}

test "no scene sets a handbrake" { expect layout(each(Scene.all)).handbrakes.is_empty() }

// These figures were taken before the train had brakes.
test "a train that's never braked moves just as it always has, to the nanometer" {
  (scene, positions, speeds, pull) = each(
    (Scene.hills, 262_654_341_640, 0, 3_733_652),
    (Scene.bounce, 183_565_313_559, 0, 3_740_881),
    (Scene.starting, 285_277_435_773, 14_590_049, 3_249_227),
    (Scene.echo, 203_354_951_109, 0, 3_401_541),
    (Scene.runaway, 52_245_586_958, 15_723_151, 2_741_948),
  )
  var railway = open(scene)
  railway.run(10_000)
  expect railway.train.vehicles.sum(it => it.position) == positions
  expect railway.train.vehicles.sum(it => it.speed.abs()) == speeds
  expect railway.recorder.hardest_pull == pull
}

// These were taken before there was an Uncouple button.
test "a train that's torn apart or braked, but never uncoupled, moves as it always has too" {
  (scene, positions, engine, pull) = each(
    (Scene.snatch, 130_713_515_182, 2_728_729_661, 5_107_545),
    (Scene.braking, 151_548_806_109, 3_530_381_097, 2_786_371),
  )
  var railway = open(scene)
  railway.run(10_000)
  expect railway.train.vehicles.sum(it => it.position) == positions
  expect railway.train.vehicles[0].position == engine and railway.recorder.hardest_pull == pull
}
