// A train on the track, a millisecond at a time.
//
// The engine is vehicle 0, at the left, and the wagons are numbered from 1 behind it. Coupling n
// joins wagon n to the vehicle ahead of it.
import ./coupling { Coupling, Latch, Play, millimeter }
import ./track { Distance, Track }
import ./vehicle { Brake, Cargo, Drive, Vehicle }

part motion, latches

pub const max_wagons = 60

// This is how far apart two neighbors' middles are when their coupling is in the middle of its
// play.
pub const pitch = 100 * millimeter

pub type Loads = List<Cargo> where 1 <= it.size <= max_wagons

pub type Train {
  pub readonly vehicles: List<Vehicle>,
  pub readonly play: Play,
  // These begin with coupling 1.
  pub readonly latches: List<Latch>,
}
  claim 2 <= @vehicles.size <= max_wagons + 1 and @latches.size == @vehicles.size - 1
  // Each vehicle is wholly to the right of the one before it.
  claim every n in 1..@vehicles.size {
    @vehicles[n - 1].position + vehicle.length <= @vehicles[n].position
  }

// Stands a train with its middle `middle` millimeters along the track, or as near there as it fits.
// Its couplings are in the middle of their play, or at the inner end if it `is_closed_up`.
pub fn Train.new(loads: Loads, play: Play, middle: Distance, is_closed_up: Bool = false) -> Train {
  claim result.play == play and result.carries(loads)
  claim result.vehicles.all(it => it.speed == 0)
  claim every n in 1..result.vehicles.size { result.coupling(n).state() == :slack }

  spacing = if is_closed_up { pitch - coupling.leeway(play) } else { pitch }
  reach = loads.size * spacing
  leftmost = vehicle.first_position + pitch
  rightmost = vehicle.last_position - pitch - reach
  start = (middle * millimeter - reach / 2).clamp(leftmost, rightmost)
  vehicles = List.filled_by(loads.size + 1, n => {
    Vehicle {
      body: if n == 0 { :engine } else { :wagon(loads[n - 1]) },
      position: start + n * spacing,
    }
  })

  Train { vehicles, play, latches: List.filled(loads.size, Latch.coupled) }
}

// Whether it's an engine and then a wagon for each of these loads, in this order.
pub spec fn Train.carries(self, loads: [Cargo]) -> Bool {
  @vehicles.size == loads.size + 1
    and @vehicles[0].body == :engine
    and every n in 1..@vehicles.size { @vehicles[n].body == :wagon(loads[n - 1]) }
}

pub fn Train.wagon_count(self) -> Int { @vehicles.size - 1 }

pub fn Train.coupling(self, number: Int) -> Coupling {
  require 1 <= number <= @wagon_count()

  claim result.latch == @latches[number - 1] and result.play == @play
  claim result.extension == @vehicles[number].position - @vehicles[number - 1].position - pitch
  claim result.speed == @vehicles[number].speed - @vehicles[number - 1].speed

  ahead = @vehicles[number - 1]
  behind = @vehicles[number]
  Coupling {
    extension: behind.position - ahead.position - pitch,
    speed: behind.speed - ahead.speed,
    play: @play,
    latch: @latches[number - 1],
  }
}

// All the couplings, from the engine back.
pub fn Train.couplings(self) -> List<Coupling> {
  claim result.size == @vehicles.size - 1
  claim every n in 1..@vehicles.size { result[n - 1] == @coupling(n) }

  List.filled_by(@wagon_count(), index => @coupling(index + 1))
}

pub fn Train.load(edit self, wagon: Int, cargo: Cargo) {
  require 1 <= wagon <= @wagon_count()

  claim @vehicles[wagon] == Vehicle { ..(old @vehicles)[wagon], body: :wagon(cargo) }
  claim is_alike_but_for(self, old self, wagon)

  @vehicles[wagon].body = :wagon(cargo)
}

// Gives a vehicle a sharp knock, which adds `speed` to its own.
pub fn Train.knock(edit self, number: Int, speed: Int) {
  spec struck = (old @vehicles)[number]
  claim @vehicles[number].speed == struck.speed + speed
  claim @vehicles[number].body == struck.body and @vehicles[number].position == struck.position
  claim is_alike_but_for(self, old self, number)

  @vehicles[number].speed += speed
}

// Whether two trains differ in no coupling's latch, and in no vehicle but this one.
pub spec fn is_alike_but_for(one: Train, other: Train, number: Int) -> Bool {
  one.play == other.play
    and one.latches == other.latches
    and every n in 0..one.vehicles.size { n == number or one.vehicles[n] == other.vehicles[n] }
}

// Lets a millisecond pass, with a brake for each vehicle. The vehicles move first, in motion.stet,
// and then the latches are judged, in latches.stet. The claims are about both together.
pub fn Train.step(edit self, track: Track, drives: [Drive], brakes: [Brake]) {
  require brakes.size == @vehicles.size

  // No vehicle is lost, and none changes places with another.
  claim @vehicles.size == old @vehicles.size and @play == old @play
  claim every n in 0..@vehicles.size { @vehicles[n].body == (old @vehicles)[n].body }

  // Nothing stirs a standing vehicle through a loose coupling.
  claim every n in 0..@vehicles.size {
    if is_left_alone(old self, n, drives)
        and (old @vehicles)[n].speed_after(0, track, brake: brakes[n]) == 0 {
      @vehicles[n].position == (old @vehicles)[n].position
    }
  }

  // Each vehicle goes as far as its forces take it, unless it ends up touching something. Even then
  // it goes no further than that, and never the other way.
  claim every n in 0..@vehicles.size {
    has_rolled(old @vehicles, @vehicles, n, (old self).next_speed(n, track, drives, brakes[n]))
  }

  // One that touches nothing has just the speed that its forces give it.
  claim every n in 0..@vehicles.size {
    if touches_nothing(@vehicles, n) {
      @vehicles[n].speed == (old self).next_speed(n, track, drives, brakes[n])
    }
  }

  // Two vehicles never touch across a coupling that's shown as slack or parted.
  claim every n in 1..@vehicles.size {
    if is_touching(@vehicles, n) { @coupling(n).state() == :bunched }
  }

  // Wagons that hit each other lose no momentum by it. Only the ends of the track can take any.
  claim if not is_touching(@vehicles, 0) and not is_touching(@vehicles, @vehicles.size) {
    momentum(@vehicles) == range_list(0, @vehicles.size)
      .sum(n => @vehicles[n].body.grams() * (old self).next_speed(n, track, drives, brakes[n]))
  }

  // Two that hit each other go on together.
  claim every n in 1..@vehicles.size { goes_on_together(@vehicles, n) }

  // No coupling is left holding more than it can bear.
  claim every n in 1..@vehicles.size { @coupling(n).force() <= coupling.strength }

  // A whole coupling parts just if it would now be pulling with over 6 N, and a parted one latches
  // just if its halves have met. A lifted pin waits until they've been clear, or are pushed.
  claim every n in 1..@vehicles.size {
    is_latched_rightly(@coupling(n), (old @latches)[n - 1], feels_push(old @latches, n, drives))
  }

  // Whatever is done on one side of a gap, no lifted pin on its other side couples up.
  claim every gap in 1..@vehicles.size {
    every n in 1..@vehicles.size {
      if (old @latches)[gap - 1] is :open(_)
          and (old @latches)[n - 1] is :lifted(_)
          and drives.all(drive => (drive.vehicle < gap) == (gap < n)) {
        @latches[n - 1] != :coupled
      }
    }
  }

  // Time never uncouples a wagon, and never tears one that has been uncoupled.
  claim every index, was in old @latches {
    (@latches[index] is :coupled | :open(:torn) or was is not :coupled | :open(:torn))
      and (@latches[index] != :open(:torn) or was is :coupled | :open(:torn))
  }

  @move(track, drives, brakes)
  @update_latches(drives)
}
