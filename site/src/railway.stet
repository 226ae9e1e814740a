// The whole toy: a track, the train on it, the engine's controls and the chart recorder.
import ./coupling { Play, newton }
import ./pipe { Pipe }
import ./recorder { Recorder }
import ./track { Distance, Height, Post, Track }
import ./train { Loads, Train }
import ./vehicle { Brake, Cargo, Drive }

const nudge_speed = 600_000
const snatch_speed = 2_000_000

const engine_speed = 250_000
const engine_strength = 2 * newton

// At full effort, a hand is stronger than a coupling.
const hand_speed = 2_500_000
const hand_strength = 12 * newton
const lightest_hold = newton

pub table Direction | sign: Int {
  left              | -1
  right             | 1
}

pub table Throttle | label: Str | direction: Direction? {
  ahead            | "Ahead"    | :left
  off              | "Off"      | none
  back             | "Back"     | :right
}

// The brake lever.
pub table Lever | label: Str {
  off           | "Off"
  engine        | "Engine"
  train         | "Train"
}

// All that's needed to set the toy up. `Train.new` explains `middle` and `is_closed_up`.
pub data Layout {
  track: Track,
  loads: Loads,
  play: Play,
  middle: Distance,
  is_closed_up: Bool = false,
  // The numbers of the wagons whose handbrakes are set.
  handbrakes: Set<Int> = Set(),
} where handbrakes.all(wagon => 1 <= wagon <= loads.size)

// A hand that's holding a vehicle, with an effort in thousandths. That's negative to the left.
pub data Hand { vehicle: Int, effort: Int } where -1000 <= effort <= 1000

// The strength grows with the square of the effort, so that an ordinary drag parts nothing.
fn Hand.drive(self) -> Drive {
  strength = lightest_hold + (hand_strength - lightest_hold) * @effort * @effort / 1_000_000
  Drive { vehicle: @vehicle, speed: hand_speed * @effort / 1000, strength }
}

pub type Railway {
  pub readonly layout: Layout,
  pub readonly train: Train,
  pub readonly recorder: Recorder,
  pub throttle: Throttle = :off,
  pub lever: Lever = :off,
  pipe: Pipe,
}
  // The train on the track is always the one that the yard shows and a link shares, in that order.
  claim @train.carries(@layout.loads) and @train.play == @layout.play
  claim @pipe.wagon_count() == @layout.loads.size

pub fn Railway.new(take layout: Layout) -> Railway {
  claim result.layout == old layout and result.throttle == :off
  claim result.lever == :off and result.pipe.is_released()

  // The handbrakes hold from the first moment, and no other brake is on.
  claim before Train.step(brakes: brakes) {
    every n in 0..brakes.size {
      brakes[n] == if (old layout).handbrakes.has(n) { :hand } else { :off }
    }
  }

  var railway = Railway {
    train: Train(layout.loads, layout.play, layout.middle, is_closed_up: layout.is_closed_up),
    recorder: Recorder(layout.loads.size),
    pipe: Pipe(layout.loads.size),
    layout,
  }

  brakes = railway.brakes()
  settle(edit railway.train, railway.layout.track, brakes)
  railway
}

// Eases a new train down onto the hills. If it were simply let go, it would rattle for a long time.
fn settle(edit train: Train, on: Track, brakes: [Brake]) {
  for damping in [400, 400, 400, 200, 50] {
    for _ in 0..1000 {
      train.step(on, [], brakes)
      for n in 0..train.vehicles.size { train.knock(n, -train.vehicles[n].speed / damping) }
    }
  }
}

pub fn Railway.run(edit self, milliseconds: Int, hand: Hand? = none) {
  claim @layout == old @layout and @lever == old @lever
  claim @recorder.time == old @recorder.time + max(milliseconds, 0)

  // Time moves the train only by its steps, and drives only the engine and the vehicle that's held.
  claim Train.knock never called and Train.new never called
  claim before Train.step(track: on, drives: drives) {
    on == old @layout.track
      and drives.all(
        it => (it.vehicle == 0 and old @throttle != :off) or it.vehicle == hand?.vehicle
      )
  }

  // The throttle shuts just when the engine, or something still coupled to it, is on the buffer
  // stop that it's driving toward. A longer run is a series of these.
  claim if milliseconds == 1 {
    @throttle == if is_blocked(@train, old @throttle) { :off } else { old @throttle }
  }

  // Each vehicle is held back by just the brake that it's shown to have.
  claim before Train.step(brakes: brakes) { milliseconds > 1 or brakes == (old self).brakes() }

  // The air goes on by a millisecond too, from where the lever and the couplings were.
  claim if milliseconds == 1 {
    pipe.follows(@pipe, old @pipe, @lever == :train, old @train.latches)
  }

  for done in 0..milliseconds {
    invariant if done == 0 { @throttle == old @throttle }

    brakes = @brakes()
    @pipe.step(@lever == :train, @train.latches)
    @train.step(@layout.track, @drives(hand), brakes)
    @recorder.observe(@train.couplings(), brakes[1..])
    if @has_arrived() { @throttle = :off }
  }
}

spec fn is_blocked(train: Train, throttle: Throttle) -> Bool {
  any n in 0..train.vehicles.size {
    squeeze = train.vehicles[n].buffer_squeeze()
    ((throttle == :ahead and squeeze > 0) or (throttle == :back and squeeze < 0))
      and every joint in 1..=n { not train.coupling(joint).is_parted() }
  }
}

fn Railway.drives(self, hand: Hand?) -> List<Drive> {
  var drives = List<Drive>()
  if @throttle.direction is some(way) {
    drives.push(Drive { vehicle: 0, speed: way.sign * engine_speed, strength: engine_strength })
  }

  if hand is some(held) { drives.push(held.drive()) }

  drives
}

// The brake that's on for each vehicle, from the engine back.
pub fn Railway.brakes(self) -> List<Brake> {
  claim result.size == @train.vehicles.size
  claim result[0] == if @lever is :engine | :train { :engine } else { :off }
  claim every wagon in 1..result.size {
    (result[wagon] == :hand) == @layout.handbrakes.has(wagon)
      and (result[wagon] == :air) == (@pipe.is_on(wagon) and not @layout.handbrakes.has(wagon))
      and result[wagon] != :engine
  }

  List.filled_by(@train.vehicles.size, number => @brake(number))
}

fn Railway.brake(self, number: Int) -> Brake {
  if number == 0 {
    return if @lever == :off { :off } else { :engine }
  }

  if @layout.handbrakes.has(number) { return :hand }
  if @pipe.is_on(number) { :air } else { :off }
}

// Whether the train has met the buffer stop that the engine is driving it toward. Wagons that
// have parted from it don't count.
fn Railway.has_arrived(self) -> Bool {
  claim result == is_blocked(@train, @throttle)

  match @throttle {
    :ahead => @train.vehicles[0].buffer_squeeze() > 0
    :back =>
      @train.vehicles[@train.wagon_count()].buffer_squeeze() < 0 and @train.partings().is_empty()
    :off => false
  }
}

pub fn Railway.nudge(edit self, number: Int, direction: Direction) {
  claim train.is_alike_but_for(@train, old @train, number)
  claim speed_gained(old @train, @train, number)
    == if direction == :left { -nudge_speed } else { nudge_speed }

  @train.knock(number, direction.sign * nudge_speed)
}

// Jerks a vehicle away from the longer part of the train.
pub fn Railway.snatch(edit self, number: Int) {
  claim train.is_alike_but_for(@train, old @train, number)
  claim speed_gained(old @train, @train, number)
    == if number > @train.wagon_count() - number { snatch_speed } else { -snatch_speed }

  direction: Direction = if 2 * number <= @train.wagon_count() { :left } else { :right }
  @train.knock(number, direction.sign * snatch_speed)
}

spec fn speed_gained(before: Train, after: Train, number: Int) -> Int {
  after.vehicles[number].speed - before.vehicles[number].speed
}

pub fn Railway.bend(edit self, post: Post, height: Height) {
  claim @layout.track.heights[post] == height and @train == old @train

  @layout.track.bend(post, height)
}

pub fn Railway.load(edit self, wagon: Int, cargo: Cargo) {
  claim @layout.loads[wagon - 1] == cargo and train.is_alike_but_for(@train, old @train, wagon)

  @layout.loads[wagon - 1] = cargo
  @train.load(wagon, cargo)
}

pub fn Railway.set_handbrake(edit self, wagon: Int, is_set: Bool) {
  require 1 <= wagon <= @layout.loads.size

  claim every n: Int {
    @layout.handbrakes.has(n) == if n == wagon { is_set } else { (old @layout).handbrakes.has(n) }
  }

  claim @train == old @train and @pipe == old @pipe and @lever == old @lever

  if is_set { @layout.handbrakes.add(wagon) } else { @layout.handbrakes.swap_remove(wagon) }
}

// Undoes the coupling just ahead of a wagon.
pub fn Railway.uncouple(edit self, wagon: Int, hand: Hand? = none) {
  claim train.is_uncoupled_at(@train, old @train, wagon)
  claim identical(self, Railway { ..old self, train: @train })

  @train.uncouple(wagon, drives: @drives(hand))
}
