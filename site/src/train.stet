// A train on the track, a millisecond at a time.
//
// The engine is vehicle 0, at the left, and the wagons are numbered from 1 behind it. Coupling n
// joins wagon n to the vehicle ahead of it.
import ./coupling { Coupling, Latch, Play, millimeter }
import ./track { Distance, Track }
import ./vehicle { Brake, Cargo, Drive, Vehicle }

pub const max_wagons = 60

// This is how far apart two neighbors' middles are when their coupling is in the middle of its
// play.
pub const pitch = 100 * millimeter

pub type Loads = List<Cargo> where 1 <= it.size <= max_wagons

pub type Train {
  pub readonly vehicles: List<Vehicle>,
  pub readonly play: Play,
  // These begin with coupling 1.
  pub readonly latches: List<Latch>,
}
  claim 2 <= @vehicles.size <= max_wagons + 1 and @latches.size == @vehicles.size - 1
  // Each vehicle is wholly to the right of the one before it.
  claim every n in 1..@vehicles.size {
    @vehicles[n - 1].position + vehicle.length <= @vehicles[n].position
  }

// Stands a train with its middle `middle` millimeters along the track, or as near there as it fits.
// Its couplings are in the middle of their play, or at the inner end if it `is_closed_up`.
pub fn Train.new(loads: Loads, play: Play, middle: Distance, is_closed_up: Bool = false) -> Train {
  claim result.play == play and result.carries(loads)
  claim result.vehicles.all(it => it.speed == 0)
  claim every n in 1..result.vehicles.size { result.coupling(n).state() == :slack }

  spacing = if is_closed_up { pitch - coupling.leeway(play) } else { pitch }
  reach = loads.size * spacing
  leftmost = vehicle.first_position + pitch
  rightmost = vehicle.last_position - pitch - reach
  start = (middle * millimeter - reach / 2).clamp(leftmost, rightmost)
  vehicles = List.filled_by(loads.size + 1, n => {
    Vehicle {
      body: if n == 0 { :engine } else { :wagon(loads[n - 1]) },
      position: start + n * spacing,
    }
  })

  Train { vehicles, play, latches: List.filled(loads.size, Latch.coupled) }
}

// Whether it's an engine and then a wagon for each of these loads, in this order.
pub spec fn Train.carries(self, loads: [Cargo]) -> Bool {
  @vehicles.size == loads.size + 1
    and @vehicles[0].body == :engine
    and every n in 1..@vehicles.size { @vehicles[n].body == :wagon(loads[n - 1]) }
}

pub fn Train.wagon_count(self) -> Int { @vehicles.size - 1 }

pub fn Train.coupling(self, number: Int) -> Coupling {
  require 1 <= number <= @wagon_count()

  claim result.latch == @latches[number - 1] and result.play == @play
  claim result.extension == @vehicles[number].position - @vehicles[number - 1].position - pitch
  claim result.speed == @vehicles[number].speed - @vehicles[number - 1].speed

  ahead = @vehicles[number - 1]
  behind = @vehicles[number]
  Coupling {
    extension: behind.position - ahead.position - pitch,
    speed: behind.speed - ahead.speed,
    play: @play,
    latch: @latches[number - 1],
  }
}

// All the couplings, from the engine back.
pub fn Train.couplings(self) -> List<Coupling> {
  claim result.size == @vehicles.size - 1
  claim every n in 1..@vehicles.size { result[n - 1] == @coupling(n) }

  List.filled_by(@wagon_count(), index => @coupling(index + 1))
}

// Whether the air pipe is broken at each coupling, beginning with coupling 1.
pub fn Train.breaks(self) -> List<Bool> {
  claim result.size == @latches.size
  claim every index, latch in @latches { result[index] == (latch != :coupled) }

  @latches.map(latch => latch != :coupled)
}

pub fn Train.load(edit self, wagon: Int, cargo: Cargo) {
  require 1 <= wagon <= @wagon_count()

  claim @vehicles[wagon] == Vehicle { ..(old @vehicles)[wagon], body: :wagon(cargo) }
  claim is_alike_but_for(self, old self, wagon)

  @vehicles[wagon].body = :wagon(cargo)
}

// Gives a vehicle a sharp knock, which adds `speed` to its own.
pub fn Train.knock(edit self, number: Int, speed: Int) {
  spec struck = (old @vehicles)[number]
  claim @vehicles[number].speed == struck.speed + speed
  claim @vehicles[number].body == struck.body and @vehicles[number].position == struck.position
  claim is_alike_but_for(self, old self, number)

  @vehicles[number].speed += speed
}

// Undoes a coupling, unless it's undone already.
pub fn Train.uncouple(edit self, number: Int, drives: [Drive] = []) {
  require 1 <= number <= @wagon_count()

  claim is_uncoupled_at(self, old self, number)

  // Only its own pressure, or a push that reaches it, keeps the next push from counting as new.
  claim if (old @latches)[number - 1] == :coupled {
    (@latches[number - 1] == :lifted(:unready))
      == (coupling.is_squeezed(@coupling(number)) or feels_push(old @latches, number, drives))
  }

  joint = @coupling(number)
  if joint.latch == :coupled {
    @latches[number - 1] = :lifted(joint.readiness(is_pushed(@latches, number, drives)))
  }
}

// Whether a drive is moving the vehicles on one side of this coupling toward those on the other.
fn is_pushed(latches: [Latch], number: Int, drives: [Drive]) -> Bool {
  claim result == feels_push(latches, number, drives)

  drives.any(drive => if drive.vehicle < number {
    drive.speed > 0 and not has_gap(latches[drive.vehicle..number - 1])
  } else {
    drive.speed < 0 and not has_gap(latches[number..drive.vehicle])
  })
}

fn has_gap(latches: [Latch]) -> Bool { latches.any(latch => latch is :open(_)) }

// A drive counts as pushing at a coupling if it's heading that way, and no other coupling between
// them is torn or has been drawn clear.
spec fn feels_push(latches: [Latch], number: Int, drives: [Drive]) -> Bool {
  any drive in drives {
    ((drive.vehicle < number and drive.speed > 0) or (drive.vehicle >= number and drive.speed < 0))
      and every other in 1..=latches.size {
        if drive.vehicle < other < number or number < other <= drive.vehicle {
          latches[other - 1] is :coupled | :lifted(_)
        }
      }
  }
}

// Whether this coupling is undone, without being torn, and nothing else has changed.
pub spec fn is_uncoupled_at(now: Train, before: Train, number: Int) -> Bool {
  now.vehicles == before.vehicles and now.play == before.play and every n in 1..now.vehicles.size {
    if n == number and before.latches[n - 1] == :coupled {
      now.latches[n - 1] is :lifted(_)
    } else {
      now.latches[n - 1] == before.latches[n - 1]
    }
  }
}

// Whether two trains differ in no coupling's latch, and in no vehicle but this one.
pub spec fn is_alike_but_for(one: Train, other: Train, number: Int) -> Bool {
  one.play == other.play
    and one.latches == other.latches
    and every n in 0..one.vehicles.size { n == number or one.vehicles[n] == other.vehicles[n] }
}

// Lets a millisecond pass, with a brake for each vehicle.
pub fn Train.step(edit self, track: Track, drives: [Drive], brakes: [Brake]) {
  require brakes.size == @vehicles.size

  // No vehicle is lost, and none changes places with another.
  claim @vehicles.size == old @vehicles.size and @play == old @play
  claim every n in 0..@vehicles.size { @vehicles[n].body == (old @vehicles)[n].body }

  // Nothing stirs a standing vehicle through a loose coupling.
  claim every n in 0..@vehicles.size {
    if is_left_alone(old self, n, drives)
        and (old @vehicles)[n].speed_after(0, track, brake: brakes[n]) == 0 {
      @vehicles[n].position == (old @vehicles)[n].position
    }
  }

  // Each vehicle goes as far as its forces take it, unless it ends up touching something. Even then
  // it goes no further than that, and never the other way.
  claim every n in 0..@vehicles.size {
    has_rolled(old @vehicles, @vehicles, n, (old self).next_speed(n, track, drives, brakes[n]))
  }

  // One that touches nothing has just the speed that its forces give it.
  claim every n in 0..@vehicles.size {
    if touches_nothing(@vehicles, n) {
      @vehicles[n].speed == (old self).next_speed(n, track, drives, brakes[n])
    }
  }

  // Two vehicles never touch across a coupling that's shown as slack or parted.
  claim every n in 1..@vehicles.size {
    if is_touching(@vehicles, n) { @coupling(n).state() == :bunched }
  }

  // Wagons that hit each other lose no momentum by it. Only the ends of the track can take any.
  claim if not is_touching(@vehicles, 0) and not is_touching(@vehicles, @vehicles.size) {
    momentum(@vehicles) == range_list(0, @vehicles.size)
      .sum(n => @vehicles[n].body.grams() * (old self).next_speed(n, track, drives, brakes[n]))
  }

  // Two that hit each other go on together.
  claim every n in 1..@vehicles.size { goes_on_together(@vehicles, n) }

  // No coupling is left holding more than it can bear.
  claim every n in 1..@vehicles.size { @coupling(n).force() <= coupling.strength }

  // A whole coupling parts just if it would now be pulling with over 6 N, and a parted one latches
  // just if its halves have met. A lifted pin waits until they've been clear, or are pushed.
  claim every n in 1..@vehicles.size {
    is_latched_rightly(@coupling(n), (old @latches)[n - 1], feels_push(old @latches, n, drives))
  }

  // Whatever is done on one side of a gap, no lifted pin on its other side couples up.
  claim every gap in 1..@vehicles.size {
    every n in 1..@vehicles.size {
      if (old @latches)[gap - 1] is :open(_)
          and (old @latches)[n - 1] is :lifted(_)
          and drives.all(drive => (drive.vehicle < gap) == (gap < n)) {
        @latches[n - 1] != :coupled
      }
    }
  }

  // Time never uncouples a wagon, and never tears one that has been uncoupled.
  claim every index, was in old @latches {
    (@latches[index] is :coupled | :open(:torn) or was is not :coupled | :open(:torn))
      and (@latches[index] != :open(:torn) or was is :coupled | :open(:torn))
  }

  speeds = List.filled_by(@vehicles.size, n => @next_speed(n, track, drives, brakes[n]))
  @advance(speeds)
  for n, speed in speeds { @vehicles[n].speed = speed }
  prove momentum(@vehicles)
    == range_list(0, @vehicles.size).sum(n => @vehicles[n].body.grams() * speeds[n])
  @collide()

  // A push gets as far as it could when this step began, whichever end of the train it comes from.
  were = copy @latches
  for n in 1..=@wagon_count() {
    // The couplings that are done bear their load.
    invariant every done in 1..n { @coupling(done).force() <= coupling.strength }

    // Each was judged from its own old latch.
    invariant every done in 1..n {
      is_latched_rightly(
        @coupling(done),
        (old @latches)[done - 1],
        feels_push(old @latches, done, drives),
      )
    }

    // The rest haven't been touched.
    invariant every left in n..@vehicles.size { @latches[left - 1] == (old @latches)[left - 1] }

    // A push matters only to a lifted pin, and this runs for each coupling every millisecond.
    joint = @coupling(n)
    @latches[n - 1] =
      joint.next_latch(is_pushed: joint.latch is :lifted(_) and is_pushed(were, n, drives))
  }
}

spec fn momentum(vehicles: [Vehicle]) -> Int { vehicles.sum(it => it.body.grams() * it.speed) }

// Whether this vehicle and the one ahead, if they touch, have stopped closing, to within half a
// millimeter a second. A pile-up takes more than one step to even out, so this lets off a pair that
// something else touches from the right, or that the left end of the track has stopped.
spec fn goes_on_together(vehicles: [Vehicle], number: Int) -> Bool {
  not is_touching(vehicles, number)
    or is_touching(vehicles, number + 1)
    or (number == 1 and is_touching(vehicles, 0))
    or vehicles[number - 1].speed - vehicles[number].speed < 500
}

spec fn is_latched_rightly(now: Coupling, was: Latch, is_pushed: Bool) -> Bool {
  whole = Coupling { ..now, latch: :coupled }
  match was {
    :coupled => now.latch == if whole.force() > 6_000_000 { :open(:torn) } else { :coupled }
    :open(_) => now.latch == if now.extension > 0 { was } else { :coupled }
    :lifted(_) => now.latch != :open(:torn)
      and (now.latch == :open(:drawn_clear)) == (2 * now.extension > (now.play + 20) * millimeter)
      and (now.latch == :coupled)
        == (was == :lifted(:ready) and is_pushed and coupling.is_squeezed(now))
      and if now.latch is :lifted(_) {
        (now.latch == :lifted(:unready))
          == (coupling.is_squeezed(now) or (was == :lifted(:unready) and is_pushed))
      }
  }
}

fn Train.next_speed(self, number: Int, track: Track, drives: [Drive], brake: Brake) -> Int {
  require 0 <= number <= @wagon_count()

  // A vehicle that's left alone feels nothing of the rest of the train.
  claim if is_left_alone(self, number, drives) {
    result == @vehicles[number].speed_after(0, track, brake: brake)
  }

  // Any other feels just its drives, its own brake and the couplings that aren't loose.
  spec felt = pull(self, number + 1) - pull(self, number) + driving(self, number, drives)
  claim Int.min_value() <= felt <= Int.max_value()
    and result == @vehicles[number].speed_after(felt, track, brake: brake)

  var force = @tension(number + 1) - @tension(number)
  for done, drive in drives {
    invariant force
      == pull(self, number + 1) - pull(self, number) + driving(self, number, drives[..done])

    if drive.vehicle == number { force += drive.force(@vehicles[number].speed) }
  }

  @vehicles[number].speed_after(force, track, brake: brake)
}

// Across a loose coupling, a vehicle can't tell where its neighbor is, what it weighs, how fast
// it's going, or whether it's there at all. That holds whatever its other coupling, its drives and
// its brake are doing.
pub proof fn nothing_crosses_a_loose_coupling(
  one: Train,
  other: Train,
  number: Int,
  track: Track,
  drives: [Drive],
  brake: Brake,
) {
  require 0 <= number < one.vehicles.size and number < other.vehicles.size
  require one.vehicles[number] == other.vehicles[number]
  require is_loose_or_alike(one, other, number) and is_loose_or_alike(one, other, number + 1)

  claim one.next_speed(number, track, drives, brake)
    == other.next_speed(number, track, drives, brake)
}

spec fn is_loose_or_alike(one: Train, other: Train, number: Int) -> Bool {
  if is_loose(one, number) or is_loose(other, number) {
    return is_loose(one, number) and is_loose(other, number)
  }

  one.coupling(number) == other.coupling(number)
}

spec fn pull(train: Train, number: Int) -> Int {
  if is_loose(train, number) { 0 } else { train.coupling(number).force() }
}

spec fn driving(train: Train, number: Int, drives: [Drive]) -> Int {
  drives.sum(drive => if drive.vehicle == number {
    drive.force(train.vehicles[number].speed)
  } else {
    0
  })
}

spec fn is_left_alone(train: Train, number: Int, drives: [Drive]) -> Bool {
  is_loose(train, number)
    and is_loose(train, number + 1)
    and drives.all(drive => drive.vehicle != number)
}

// Whether there's no such coupling, or it has parted, or its vehicles are within its free play.
spec fn is_loose(train: Train, number: Int) -> Bool {
  if number < 1 or number >= train.vehicles.size or train.coupling(number).is_parted() {
    return true
  }

  apart = train.vehicles[number].position - train.vehicles[number - 1].position
  -train.play * millimeter <= 2 * (apart - pitch) <= train.play * millimeter
}

// The force in a coupling, which is 0 beyond either end of the train.
fn Train.tension(self, number: Int) -> Int {
  if 1 <= number <= @wagon_count() { @coupling(number).force() } else { 0 }
}

// Each way, the vehicle in the lead goes first, so that none is stopped by where its neighbor was.
fn Train.advance(edit self, speeds: [Int]) {
  require speeds.size == @vehicles.size

  claim @vehicles.size == old @vehicles.size and @play == old @play and @latches == old @latches
  claim every n in 0..@vehicles.size { has_rolled(old @vehicles, @vehicles, n, speeds[n]) }

  for n in 0..speeds.size {
    invariant every m in 0..speeds.size {
      if m < n and speeds[m] < 0 {
        has_rolled(old @vehicles, @vehicles, m, speeds[m])
      } else {
        @vehicles[m] == (old @vehicles)[m]
      }
    }

    if speeds[n] < 0 { @roll(n, speeds[n]) }
  }

  for n in reverse 0..speeds.size {
    invariant every m in 0..speeds.size {
      if m >= n or speeds[m] < 0 {
        has_rolled(old @vehicles, @vehicles, m, speeds[m])
      } else {
        @vehicles[m] == (old @vehicles)[m]
      }
    }

    if speeds[n] >= 0 { @roll(n, speeds[n]) }
  }
}

spec fn has_rolled(before: [Vehicle], after: [Vehicle], number: Int, speed: Int) -> Bool {
  moved = after[number].position - before[number].position
  after[number].body == before[number].body
    and (moved == speed
      or (speed < moved <= 0 and is_touching(after, number))
      or (0 <= moved < speed and is_touching(after, number + 1)))
}

spec fn touches_nothing(vehicles: [Vehicle], number: Int) -> Bool {
  not is_touching(vehicles, number) and not is_touching(vehicles, number + 1)
}

// Whether there's no gap to the left of this vehicle. The track's ends count as neighbors.
spec fn is_touching(vehicles: [Vehicle], number: Int) -> Bool {
  if number == 0 { return vehicles[0].position == vehicle.first_position }
  if number == vehicles.size {
    return vehicles[number - 1].position == vehicle.last_position
  }

  vehicles[number - 1].position + vehicle.length == vehicles[number].position
}

// The springs nearly always keep vehicles apart. In a crash that's too much for them, a vehicle
// goes only as far as its neighbor, or the very end of the track.
fn Train.roll(edit self, number: Int, speed: Int) {
  var leftmost = vehicle.first_position, rightmost = vehicle.last_position
  if number > 0 { leftmost = @vehicles[number - 1].position + vehicle.length }
  if number < @wagon_count() { rightmost = @vehicles[number + 1].position - vehicle.length }

  edit rolling = @vehicles[number]
  rolling.position = (rolling.position + speed).clamp(leftmost, rightmost)
}

// Vehicles that have run into each other go on together, and the ends of the track stop them dead.
fn Train.collide(edit self) {
  claim @play == old @play and @latches == old @latches
  claim every n in 0..@vehicles.size {
    @vehicles[n] == Vehicle { ..(old @vehicles)[n], speed: @vehicles[n].speed }
  }

  claim every n in 0..@vehicles.size {
    if touches_nothing(@vehicles, n) { @vehicles[n] == (old @vehicles)[n] }
  }

  claim if not is_touching(@vehicles, 0) and not is_touching(@vehicles, @vehicles.size) {
    momentum(@vehicles) == momentum(old @vehicles)
  }

  claim every n in 1..@vehicles.size { goes_on_together(@vehicles, n) }

  for n in 1..@vehicles.size {
    invariant every done in 1..n { goes_on_together(@vehicles, done) }

    if @vehicles[n - 1].position + vehicle.length == @vehicles[n].position {
      (left, right) = vehicle.speeds_after_meeting(@vehicles[n - 1], @vehicles[n])
      @vehicles[n - 1].speed = left
      @vehicles[n].speed = right
    }
  }

  edit engine = @vehicles[0]
  if engine.position == vehicle.first_position { engine.speed = max(engine.speed, 0) }
  edit tail = @vehicles[@vehicles.size - 1]
  if tail.position == vehicle.last_position { tail.speed = min(tail.speed, 0) }
}
