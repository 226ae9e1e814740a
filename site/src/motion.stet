// How a train's vehicles move in a millisecond. No latch changes here.
part of train

fn Train.move(edit self, track: Track, drives: [Drive], brakes: [Brake]) {
  require brakes.size == @vehicles.size

  claim @vehicles.size == old @vehicles.size and @play == old @play and @latches == old @latches
  claim if not is_touching(@vehicles, 0) and not is_touching(@vehicles, @vehicles.size) {
    momentum(@vehicles) == range_list(0, @vehicles.size)
      .sum(n => @vehicles[n].body.grams() * (old self).next_speed(n, track, drives, brakes[n]))
  }

  speeds = List.filled_by(@vehicles.size, n => @next_speed(n, track, drives, brakes[n]))
  @advance(speeds)
  for n, speed in speeds { @vehicles[n].speed = speed }
  prove momentum(@vehicles)
    == range_list(0, @vehicles.size).sum(n => @vehicles[n].body.grams() * speeds[n])
  @collide()
}

fn Train.next_speed(self, number: Int, track: Track, drives: [Drive], brake: Brake) -> Int {
  require 0 <= number <= @wagon_count()

  // A vehicle that's left alone feels nothing of the rest of the train.
  claim if is_left_alone(self, number, drives) {
    result == @vehicles[number].speed_after(0, track, brake: brake)
  }

  // Any other feels just its drives, its own brake and the couplings that aren't loose.
  spec felt = pull(self, number + 1) - pull(self, number) + driving(self, number, drives)
  claim Int.min_value() <= felt <= Int.max_value()
    and result == @vehicles[number].speed_after(felt, track, brake: brake)

  var force = @tension(number + 1) - @tension(number)
  for done, drive in drives {
    invariant force
      == pull(self, number + 1) - pull(self, number) + driving(self, number, drives[..done])

    if drive.vehicle == number { force += drive.force(@vehicles[number].speed) }
  }

  @vehicles[number].speed_after(force, track, brake: brake)
}

// The force in a coupling, which is 0 beyond either end of the train.
fn Train.tension(self, number: Int) -> Int {
  if 1 <= number <= @wagon_count() { @coupling(number).force() } else { 0 }
}

// Each way, the vehicle in the lead goes first, so that none is stopped by where its neighbor was.
fn Train.advance(edit self, speeds: [Int]) {
  require speeds.size == @vehicles.size

  claim @vehicles.size == old @vehicles.size and @play == old @play and @latches == old @latches
  claim every n in 0..@vehicles.size { has_rolled(old @vehicles, @vehicles, n, speeds[n]) }

  for n in 0..speeds.size {
    invariant every m in 0..speeds.size {
      if m < n and speeds[m] < 0 {
        has_rolled(old @vehicles, @vehicles, m, speeds[m])
      } else {
        @vehicles[m] == (old @vehicles)[m]
      }
    }

    if speeds[n] < 0 { @roll(n, speeds[n]) }
  }

  for n in reverse 0..speeds.size {
    invariant every m in 0..speeds.size {
      if m >= n or speeds[m] < 0 {
        has_rolled(old @vehicles, @vehicles, m, speeds[m])
      } else {
        @vehicles[m] == (old @vehicles)[m]
      }
    }

    if speeds[n] >= 0 { @roll(n, speeds[n]) }
  }
}

// The springs nearly always keep vehicles apart. In a crash that's too much for them, a vehicle
// goes only as far as its neighbor, or the very end of the track.
fn Train.roll(edit self, number: Int, speed: Int) {
  var leftmost = vehicle.first_position, rightmost = vehicle.last_position
  if number > 0 { leftmost = @vehicles[number - 1].position + vehicle.length }
  if number < @wagon_count() { rightmost = @vehicles[number + 1].position - vehicle.length }

  edit rolling = @vehicles[number]
  rolling.position = (rolling.position + speed).clamp(leftmost, rightmost)
}

// Vehicles that have run into each other go on together, and the ends of the track stop them dead.
fn Train.collide(edit self) {
  claim @play == old @play and @latches == old @latches
  claim every n in 0..@vehicles.size {
    @vehicles[n] == Vehicle { ..(old @vehicles)[n], speed: @vehicles[n].speed }
  }

  claim every n in 0..@vehicles.size {
    if touches_nothing(@vehicles, n) { @vehicles[n] == (old @vehicles)[n] }
  }

  claim if not is_touching(@vehicles, 0) and not is_touching(@vehicles, @vehicles.size) {
    momentum(@vehicles) == momentum(old @vehicles)
  }

  claim every n in 1..@vehicles.size { goes_on_together(@vehicles, n) }

  for n in 1..@vehicles.size {
    if @vehicles[n - 1].position + vehicle.length == @vehicles[n].position {
      (left, right) = vehicle.speeds_after_meeting(@vehicles[n - 1], @vehicles[n])
      @vehicles[n - 1].speed = left
      @vehicles[n].speed = right
    }
  }

  edit engine = @vehicles[0]
  if engine.position == vehicle.first_position { engine.speed = max(engine.speed, 0) }
  edit tail = @vehicles[@vehicles.size - 1]
  if tail.position == vehicle.last_position { tail.speed = min(tail.speed, 0) }
}

// The rest is for the claims, which keep their own wording of the rules.

// Across a loose coupling, a vehicle can't tell where its neighbor is, what it weighs, how fast
// it's going, or whether it's there at all. That holds whatever its other coupling, its drives and
// its brake are doing.
pub proof fn nothing_crosses_a_loose_coupling(
  one: Train,
  other: Train,
  number: Int,
  track: Track,
  drives: [Drive],
  brake: Brake,
) {
  require 0 <= number < one.vehicles.size and number < other.vehicles.size
  require one.vehicles[number] == other.vehicles[number]
  require is_loose_or_alike(one, other, number) and is_loose_or_alike(one, other, number + 1)

  claim one.next_speed(number, track, drives, brake)
    == other.next_speed(number, track, drives, brake)
}

spec fn is_loose_or_alike(one: Train, other: Train, number: Int) -> Bool {
  if is_loose(one, number) or is_loose(other, number) {
    return is_loose(one, number) and is_loose(other, number)
  }

  one.coupling(number) == other.coupling(number)
}

spec fn pull(train: Train, number: Int) -> Int {
  if is_loose(train, number) { 0 } else { train.coupling(number).force() }
}

spec fn driving(train: Train, number: Int, drives: [Drive]) -> Int {
  drives.sum(drive => if drive.vehicle == number {
    drive.force(train.vehicles[number].speed)
  } else {
    0
  })
}

spec fn is_left_alone(train: Train, number: Int, drives: [Drive]) -> Bool {
  is_loose(train, number)
    and is_loose(train, number + 1)
    and drives.all(drive => drive.vehicle != number)
}

// Whether there's no such coupling, or it has parted, or its vehicles are within its free play.
spec fn is_loose(train: Train, number: Int) -> Bool {
  if number < 1 or number >= train.vehicles.size or train.coupling(number).is_parted() {
    return true
  }

  apart = train.vehicles[number].position - train.vehicles[number - 1].position
  -train.play * millimeter <= 2 * (apart - pitch) <= train.play * millimeter
}

spec fn has_rolled(before: [Vehicle], after: [Vehicle], number: Int, speed: Int) -> Bool {
  moved = after[number].position - before[number].position
  after[number].body == before[number].body
    and (moved == speed
      or (speed < moved <= 0 and is_touching(after, number))
      or (0 <= moved < speed and is_touching(after, number + 1)))
}

spec fn momentum(vehicles: [Vehicle]) -> Int { vehicles.sum(it => it.body.grams() * it.speed) }

// Whether this vehicle and the one ahead, if they touch, have stopped closing, to within half a
// millimeter a second. A pile-up takes more than one step to even out, so this lets off a pair that
// something else touches from the right, or that the left end of the track has stopped.
spec fn goes_on_together(vehicles: [Vehicle], number: Int) -> Bool {
  not is_touching(vehicles, number)
    or is_touching(vehicles, number + 1)
    or (number == 1 and is_touching(vehicles, 0))
    or vehicles[number - 1].speed - vehicles[number].speed < 500
}

spec fn touches_nothing(vehicles: [Vehicle], number: Int) -> Bool {
  not is_touching(vehicles, number) and not is_touching(vehicles, number + 1)
}

// Whether there's no gap to the left of this vehicle. The track's ends count as neighbors.
spec fn is_touching(vehicles: [Vehicle], number: Int) -> Bool {
  if number == 0 { return vehicles[0].position == vehicle.first_position }
  if number == vehicles.size {
    return vehicles[number - 1].position == vehicle.last_position
  }

  vehicles[number - 1].position + vehicle.length == vehicles[number].position
}
