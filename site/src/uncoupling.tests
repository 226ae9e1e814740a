// Whole railways that are uncoupled by hand.
import ./coupling { millimeter, newton }
import ./helpers { braked, coal_railway, hanging_train, leaning_train, railway_at, span }
import ./railway { Hand, Layout, Railway, Throttle }

// How many millimeters a vehicle has gone ahead, which is to the left.
fn gone(before: Railway, after: Railway, number: Int) -> Int {
  (before.train.vehicles[number].position - after.train.vehicles[number].position) / millimeter
}

// Whether the train is in two parts, with over half a meter between them at this coupling.
fn is_drawn_apart(railway: Railway, number: Int) -> Bool {
  railway.train.partings() == [number]
    and railway.train.coupling(number).extension > 500 * millimeter
}

test "the hanging train's front runs down the hill unbraked, and its last two wagons stay" {
  start = railway_at(hanging_train)
  var railway = copy start
  railway.uncouple(9)
  expect railway.train.partings() == [9] and railway.train.vehicles == start.train.vehicles
  railway.run(3000)
  expect span(0, 8).all(n => 850 < gone(start, railway, n) < 1150) and braked(railway) == [9, 10]
  expect railway.train.vehicles[9..] == start.train.vehicles[9..]
  expect railway.recorder.hardest_pull < newton and not railway.recorder.has_seen_tear
}

test "uncoupling breaks the air pipe from there back" {
  var railway = railway_at(hanging_train)
  railway.uncouple(5)
  for time in 0..3000 {
    expect braked(railway) == span(5, 4 + min(time / 50, 4)) + [9, 10]
    railway.run(1)
  }
}

test "a stalled engine draws five wagons away, and backs to couple up again" {
  var railway = coal_railway()
  railway.lever = :train
  railway.run(2000)
  railway.throttle = :ahead
  railway.run(5000)
  stalled = copy railway
  railway.uncouple(6)
  railway.lever = :off
  railway.run(3000)
  expect span(0, 5).all(n => gone(stalled, railway, n) > 700) and braked(railway) == span(6, 30)
  expect span(6, 30).all(n => gone(stalled, railway, n).abs() < 5)

  railway.throttle = :back
  for _ in 0..4000 {
    if railway.train.partings() != [] { railway.run(1) }
  }

  expect railway.train.partings() == []
  railway.run(1250)
  expect braked(railway) == [] and not railway.recorder.has_seen_tear
}

test "a standing train stays parted where it's slack, and the engine leaves the rest behind" {
  layout = coal_railway(wagons: 8, play: each(0, 14)).layout
  start = Railway(Layout { ..layout, is_closed_up: each(false, true) })
  wagon = each(1, 4, 8)
  var railway = copy start
  railway.uncouple(wagon)
  for _ in 0..1000 {
    expect railway.train.partings() == [wagon] and railway.train.vehicles == start.train.vehicles
    railway.run(1)
  }

  railway.throttle = :ahead
  railway.run(3000)
  expect is_drawn_apart(railway, wagon) and braked(railway) == span(wagon, 8)
  expect railway.train.vehicles[wagon..] == start.train.vehicles[wagon..]
}

test "wagons that lean on an uncoupled coupling are held up by it, until the front is drawn away" {
  start = railway_at(leaning_train)
  var railway = copy start
  railway.uncouple(3)
  expect railway.train.coupling(3).force() == start.train.coupling(3).force() < 0
  railway.run(2000)
  expect railway.train.coupling(3).state() == :bunched and braked(railway) == span(1, 10)

  railway.throttle = :ahead
  railway.run(3000)
  expect is_drawn_apart(railway, 3) and gone(start, railway, 3) < 5
}

type Moment = running | coasting | braking | stopped | backing

// With no free play a train rings, and with plenty it rattles.
test "no rattle undoes an uncoupling, so the engine can draw the front away" {
  set_time_limit(120s)
  (moment, play) = (each(Moment.all), each(0, 4, 14))
  var whole = coal_railway(wagons: 16, middle: 6000, play: play)
  whole.throttle = if moment == :backing { :back } else { :ahead }
  whole.run(4000)
  if moment is :coasting | :braking | :stopped { whole.throttle = :off }
  if moment is :braking | :stopped { whole.lever = :train }
  whole.run(if moment == :stopped { 3000 } else { 300 })

  for wagon in 1..=16 {
    var railway = copy whole
    railway.uncouple(wagon)
    railway.lever = :off
    railway.run(1500)
    railway.throttle = :ahead
    railway.run(5000)
    expect not railway.recorder.has_seen_tear

    // This one draws 16 mm clear. Then the air stops the front, and the rear runs up and couples
    // on.
    if (moment, play, wagon) == (:braking, 14, 13) {
      expect railway.train.undone() == []
    } else {
      expect is_drawn_apart(railway, wagon)
    }
  }
}

test "every coupling of the longest train can be undone at once" {
  var railway = coal_railway(wagons: 60)
  for wagon in 1..=60 { railway.uncouple(wagon) }

  railway.run(50)
  expect railway.train.partings() == span(1, 60) and braked(railway) == span(1, 60)
  expect Railway(railway.layout).train.partings() == []
}

test "uncoupling a torn coupling doesn't hide the tear, and a coupling that's made again can tear" {
  var railway = coal_railway(wagons: 3)
  railway.uncouple(1)
  railway.nudge(0, :left)
  railway.run(500)
  railway.throttle = :back
  railway.run(2000)
  expect railway.train.partings() == [] and not railway.recorder.has_seen_tear

  railway.throttle = :off
  railway.snatch(0)
  railway.run(100)
  railway.uncouple(1)
  expect railway.train.coupling(1).latch == :open(:torn) and railway.recorder.has_seen_tear
}

test "a push from the engine or a hand couples up parts that were never drawn apart" {
  hand: Hand? = each(none, Hand { vehicle: 2, effort: 100 }, Hand { vehicle: 3, effort: -100 })
  var railway = coal_railway(wagons: 6, play: each(0, 14))
  railway.uncouple(3)
  railway.run(each(0, 1000))
  if hand is none { railway.throttle = :back }
  railway.run(1500, hand: hand)
  railway.throttle = :ahead
  railway.run(3000)
  expect railway.train.undone() == [] and braked(railway) == []
}

test "a hand that draws either part away doesn't couple them up" {
  hand = each(Hand { vehicle: 2, effort: -200 }, Hand { vehicle: 3, effort: 200 })
  var railway = coal_railway(wagons: 6, play: each(0, 14))
  railway.uncouple(3)
  railway.run(3000, hand: hand)
  expect is_drawn_apart(railway, 3)
}

test "a push that was going on at the uncoupling doesn't undo it, but the next one does" {
  var railway = coal_railway(wagons: 6, middle: 3000)
  railway.throttle = :back
  railway.run(2000)
  railway.uncouple(3)
  railway.run(2000)
  expect railway.train.coupling(3).latch == :lifted(:unready) and braked(railway) == span(3, 6)

  // The engine eases off, and the braked wagons drop back by less than the clearance.
  railway.throttle = :off
  while railway.train.partings() == [] { railway.run(1) }
  expect railway.train.coupling(3).latch == :lifted(:ready)
  railway.throttle = :back
  railway.run(500)
  expect railway.train.coupling(3).latch == :coupled
}

test "an engine that's backing far away doesn't couple up wagons that lean on each other" {
  var railway = railway_at(leaning_train)
  for wagon in [1, 3] { railway.uncouple(wagon) }

  railway.run(3000)
  railway.throttle = :back
  railway.run(1000)
  expect railway.train.partings() == [1] and railway.train.coupling(3).latch == :lifted(:unready)
}

// The engine stands about 2 m ahead of its ten wagons.
fn engine_far_ahead() -> Railway {
  var railway = coal_railway(wagons: 10)
  railway.uncouple(1)
  railway.throttle = :ahead
  railway.run(8000)
  railway
}

test "a hand couples wagons up, whether or not the engine is backing far away" {
  var railway = engine_far_ahead()
  railway.throttle = each(Throttle.off, Throttle.back)
  railway.uncouple(6)
  railway.run(1000, hand: Hand { vehicle: 6, effort: -200 })
  railway.run(1000)
  expect railway.train.undone() == [1]
}

test "a nudge doesn't couple wagons up, whether or not the engine is backing far away" {
  var railway = engine_far_ahead()
  railway.uncouple(6)
  railway.run(200)
  railway.throttle = each(Throttle.off, Throttle.back)
  railway.run(200)
  railway.nudge(6, :left)
  railway.run(2000)
  expect railway.train.partings() == [1, 6]
}

test "an engine's push is new when it arrives, so it couples up the whole train" {
  var railway = engine_far_ahead()
  railway.throttle = :back
  railway.uncouple(6)
  railway.run(9000)
  expect railway.train.undone() == []
  railway.run(3000)
  railway.throttle = :ahead
  railway.run(4000)
  expect railway.train.undone() == []
}

test "a push goes on through wagons that are uncoupled and haven't drawn clear" {
  var railway = coal_railway(wagons: 10, middle: 4000)
  railway.throttle = :back
  railway.run(2000)
  railway.uncouple(6)
  railway.run(200)
  railway.uncouple(3)
  railway.run(4000)
  expect railway.train.undone() == [3, 6] and railway.throttle == :back
}
