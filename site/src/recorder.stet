// A chart recorder with a pen for each coupling. It's shown the couplings every millisecond, so it
// catches jolts that come and go between two frames.
import ./coupling { Coupling, State, newton }
import ./vehicle { Brake }

// These are in milliseconds. The paper comes in sheets, so that only the newest has to be redrawn.
pub const sample_time = 20
pub const sheet_time = 500
pub const history = 8000
pub const bang_time = 250

// A coupling that bites more slowly than this makes no bang.
const softest_bang = 60_000

// The ink gets a shade stronger at each of these forces.
pub const shade_forces = [newton / 4, 3 * newton / 4, 3 * newton / 2, 3 * newton]

pub data Ink { state: State, shade: Int = 0 }

// A stretch of time through which one pen kept to one ink. A slack coupling leaves none.
pub data Stroke { coupling: Int, ink: Ink, from: Int, to: Int }

// A stretch of time in which a wagon was braked, for at least part of each sample.
pub data Braking { wagon: Int, from: Int, to: Int }

pub data Sheet { key start: Int, strokes: List<Stroke> = [], brakings: List<Braking> = [] }

// A coupling ran out of free play at this time, and at this speed.
pub data Bang { coupling: Int, time: Int, speed: Int, state: State }

// From 0 to 1.
pub fn Bang.loudness(self) -> F64 { min(1.0, F64(@speed) / 700_000.0) }

type Pen {
  state: State = :slack,
  // The strongest force in the sample that's being taken.
  peak: Int = 0,
  // Where its latest stroke is in the open sheet.
  stroke: Int? = none,
  // Whether the wagon behind its coupling has been braked in this sample.
  is_braked: Bool = false,
  // Where that wagon's latest braking is in the open sheet.
  braking: Int? = none,
}

pub type Recorder {
  pub readonly time: Int = 0,
  pub readonly full_sheets: List<Frozen<Sheet>> = [],
  pub readonly open_sheet: Sheet = Sheet { start: 0 },
  // The bangs of the last `bang_time`, oldest first.
  pub readonly bangs: List<Bang> = [],
  pub readonly hardest_pull: Int = 0,
  pub readonly hardest_push: Int = 0,
  pub readonly has_seen_tear: Bool = false,
  pens: List<Pen>,
}

pub fn Recorder.new(couplings: Size) -> Recorder {
  Recorder { pens: List.filled(couplings, Pen {}) }
}

// How far a bang has faded, from 0 to 1.
pub fn Recorder.age(self, bang: Bang) -> F64 { min(1.0, F64(@time - bang.time) / F64(bang_time)) }

pub fn Recorder.loudest_after(self, time: Int) -> Bang? {
  @bangs.filter(bang => bang.time > time).max_by(bang => bang.speed)
}

// Records one millisecond. `brakes` has one for each wagon, and none for the engine.
pub fn Recorder.observe(edit self, couplings: [Coupling], brakes: [Brake]) {
  require couplings.size == @pens.size and brakes.size == @pens.size

  // No pull, push or tear is missed, however brief, and none is made up.
  claim is_hardest(@hardest_pull, old @hardest_pull, couplings, 1)
  claim is_hardest(@hardest_push, old @hardest_push, couplings, -1)
  claim @has_seen_tear == (old @has_seen_tear or couplings.any(it => it.latch == :open(:torn)))

  @time += 1
  for index, coupling in couplings { @follow(index, coupling, brakes[index]) }
  if @time % sample_time == 0 { @end_sample() }
  if @time % sheet_time == 0 { @turn_sheet() }
}

// `sign` is 1 for pulls, and -1 for pushes.
spec fn is_hardest(force: Int, earlier: Int, couplings: [Coupling], sign: Int) -> Bool {
  force >= earlier
    and couplings.all(it => force >= sign * it.force())
    and (force == earlier or couplings.any(it => force == sign * it.force()))
}

fn Recorder.follow(edit self, index: Int, coupling: Coupling, brake: Brake) {
  (state, force, speed) = (coupling.state(), coupling.force(), coupling.speed.abs())
  if @pens[index].state == :slack and state is :stretched | :bunched and speed >= softest_bang {
    @bangs.push(Bang { coupling: index + 1, time: @time, speed, state })
  }

  @hardest_pull = max(@hardest_pull, force)
  @hardest_push = max(@hardest_push, -force)
  if coupling.latch == :open(:torn) { @has_seen_tear = true }
  edit pen = @pens[index]
  pen.state = state
  if force.abs() > pen.peak.abs() { pen.peak = force }
  if brake != :off { pen.is_braked = true }
}

fn Recorder.end_sample(edit self) {
  now = @time
  for index in 0..@pens.size {
    edit pen = @pens[index]
    sample = Stroke { coupling: index + 1, ink: pen.ink(), from: now - sample_time, to: now }
    pen.draw(sample, edit @open_sheet.strokes)
    pen.mark(Braking { wagon: index + 1, from: sample.from, to: now }, edit @open_sheet.brakings)
    pen.peak = 0
    pen.is_braked = false
  }

  @bangs.retain(bang => now - bang.time < bang_time)
}

fn Pen.ink(self) -> Ink {
  if @state == :parted { return Ink { state: :parted } }
  if @peak == 0 { return Ink { state: :slack } }
  shade = shade_forces.count(force => @peak.abs() >= force)
  Ink { state: if @peak > 0 { :stretched } else { :bunched }, shade }
}

fn Pen.draw(edit self, sample: Stroke, edit strokes: List<Stroke>) {
  if sample.ink.state == :slack {
    @stroke = none
  } else if @stroke is some(latest) and strokes[latest].ink == sample.ink {
    strokes[latest].to = sample.to
  } else {
    @stroke = strokes.size
    strokes.push(sample)
  }
}

fn Pen.mark(edit self, sample: Braking, edit brakings: List<Braking>) {
  if not @is_braked {
    @braking = none
  } else if @braking is some(latest) {
    brakings[latest].to = sample.to
  } else {
    @braking = brakings.size
    brakings.push(sample)
  }
}

fn Recorder.turn_sheet(edit self) {
  now = @time
  @full_sheets.push(Frozen.of(replace(edit @open_sheet, Sheet { start: now })))
  @full_sheets.retain(sheet => sheet.start >= now - history)
  for edit pen in @pens {
    pen.stroke = none
    pen.braking = none
  }
}
