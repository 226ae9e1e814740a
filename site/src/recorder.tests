import ./coupling { millimeter }

const loose = Coupling { extension: 0, play: 10 }

fn drawn_out(millimeters: Int, speed: Int = 0) -> Coupling {
  Coupling { ..loose, extension: millimeters * millimeter, speed }
}

fn watch(edit recorder: Recorder, couplings: [Coupling], milliseconds: Int) {
  for _ in 0..milliseconds { recorder.observe(couplings, couplings.map(_ => Brake.off)) }
}

test "each pen draws its own coupling, and a slack one draws nothing" {
  var recorder = Recorder(4)
  watch(
    edit recorder,
    [drawn_out(7), loose, drawn_out(-12), Coupling { ..loose, latch: :open(:torn) }],
    65,
  )
  expect recorder.open_sheet.strokes == [
    Stroke { coupling: 1, ink: Ink { state: :stretched, shade: 2 }, from: 0, to: 60 },
    Stroke { coupling: 3, ink: Ink { state: :bunched, shade: 4 }, from: 0, to: 60 },
    Stroke { coupling: 4, ink: Ink { state: :parted }, from: 0, to: 60 },
  ]
  expect recorder.hardest_pull == newton and recorder.hardest_push == 3_500_000
}

test "a jolt of a single millisecond is drawn, and isn't joined to the next" {
  var recorder = Recorder(1)
  for _ in 0..2 {
    watch(edit recorder, [loose], 25)
    watch(edit recorder, [drawn_out(6)], 1)
    watch(edit recorder, [loose], 14)
  }

  expect recorder.open_sheet.strokes.map(it => (it.from, it.to)) == [(20, 40), (60, 80)]
}

test "the paper keeps the last eight seconds, with no gaps" {
  var recorder = Recorder(1)
  watch(edit recorder, [drawn_out(7)], 20_100)
  expect recorder.full_sheets.flat_map(sheet => sheet.strokes.map(it => (it.from, it.to)))
    == List.filled_by(16, n => (12_000 + 500 * n, 12_500 + 500 * n))
  expect recorder.open_sheet.strokes.map(it => (it.from, it.to)) == [(20_000, 20_100)]
}

test "a coupling bangs once as it bites, unless it bites gently" {
  var recorder = Recorder(2)
  watch(edit recorder, [drawn_out(6, speed: 1000), drawn_out(-6, speed: -90_000)], 100)
  expect recorder.bangs == [Bang { coupling: 2, time: 1, speed: 90_000, state: :bunched }]
  watch(edit recorder, [loose, loose], 200)
  expect recorder.bangs == []
}

test "the bang to sound is the loudest that hasn't been heard" {
  var recorder = Recorder(2)
  watch(edit recorder, [drawn_out(6, speed: 500_000), loose], 1)
  watch(edit recorder, [loose, drawn_out(6, speed: 100_000)], 1)
  expect [0, 1, 2].map(time => recorder.loudest_after(time)?.coupling) == [some(1), some(2), none]
}

type Reach = Int where -13 <= it <= 13
type Stay = Int where 1 <= it <= 150

// For a while, each of two couplings is drawn out by so many half millimeters, or has parted.
data Spell { reaches: [Reach?; 2], milliseconds: Stay }

fn coupling_at(reach: Reach?) -> Coupling {
  halves = reach else return Coupling { ..loose, play: 0, latch: :open(:torn) }
  Coupling { extension: halves * millimeter / 2, play: 0 }
}

// With no free play, each half millimeter is a quarter of a newton.
fn plain_ink(sample: [Reach?]) -> Ink? {
  if sample[sample.size - 1] is none { return Ink { state: :parted } }
  var peak = 0
  for reach in sample {
    if reach is some(halves) and halves.abs() > peak.abs() { peak = halves }
  }

  if peak == 0 { return none }
  shade = match peak.abs() {
    1..=2 => 1
    3..=5 => 2
    6..=11 => 3
    else => 4
  }

  Ink { state: if peak > 0 { :stretched } else { :bunched }, shade }
}

test "each sample of each row has just the ink of its strongest force" (spells: List<Spell>) {
  var recorder = Recorder(2), moments = List<[Reach?; 2]>()
  for spell in spells {
    watch(edit recorder, spell.reaches.map(coupling_at), spell.milliseconds)
    for _ in 0..spell.milliseconds { moments.push(spell.reaches) }
  }

  strokes = recorder.full_sheets.flat_map(sheet => sheet.strokes) + recorder.open_sheet.strokes
  for end in 20..=moments.size by 20 {
    if end <= moments.size - 8000 { continue }
    for row in 0..2 {
      drawn = strokes.filter(it => it.coupling == row + 1 and it.from < end and end - 20 < it.to)
      wanted = plain_ink(moments[end - 20..end].map(moment => moment[row]))
      expect drawn.size <= 1 and drawn.first()?.ink == wanted
    }
  }
}

data BrakeSpell { brakes: [Brake; 2], milliseconds: Stay }

test "each sample of each row is marked just if its wagon was braked in it" (
  spells: List<BrakeSpell>,
) {
  var recorder = Recorder(2), moments = List<[Brake; 2]>()
  for spell in spells {
    for _ in 0..spell.milliseconds {
      recorder.observe([loose, drawn_out(7)], spell.brakes)
      moments.push(spell.brakes)
    }
  }

  marks = recorder.full_sheets.flat_map(sheet => sheet.brakings) + recorder.open_sheet.brakings
  for end in 20..=moments.size by 20 {
    if end <= moments.size - 8000 { continue }
    for row in 0..2 {
      drawn = marks.count(it => it.wagon == row + 1 and it.from < end and end - 20 < it.to)
      expect drawn == if moments[end - 20..end].any(moment => moment[row] != :off) { 1 } else { 0 }
    }
  }
}
