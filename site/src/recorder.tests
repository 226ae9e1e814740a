import ./coupling { millimeter }

const loose = Coupling { extension: 0, play: 10 }

fn drawn_out(millimeters: Int, speed: Int = 0) -> Coupling {
  Coupling { ..loose, extension: millimeters * millimeter, speed }
}

fn watch(edit recorder: Recorder, couplings: [Coupling], milliseconds: Int) {
  for _ in 0..milliseconds { recorder.observe(couplings) }
}

test "each pen draws its own coupling, and a slack one draws nothing" {
  var recorder = Recorder(4)
  watch(
    edit recorder,
    [drawn_out(7), loose, drawn_out(-12), Coupling { ..loose, is_parted: true }],
    65,
  )
  expect recorder.open_sheet.strokes == [
    Stroke { coupling: 1, ink: Ink { state: :stretched, shade: 2 }, from: 0, to: 60 },
    Stroke { coupling: 3, ink: Ink { state: :bunched, shade: 4 }, from: 0, to: 60 },
    Stroke { coupling: 4, ink: Ink { state: :parted }, from: 0, to: 60 },
  ]
  expect recorder.hardest_pull == newton
}

test "a jolt of a single millisecond is drawn, and isn't joined to the next" {
  var recorder = Recorder(1)
  for _ in 0..2 {
    watch(edit recorder, [loose], 25)
    watch(edit recorder, [drawn_out(6)], 1)
    watch(edit recorder, [loose], 14)
  }

  expect recorder.open_sheet.strokes.map(it => (it.from, it.to)) == [(20, 40), (60, 80)]
}

test "the paper keeps the last eight seconds, with no gaps" {
  var recorder = Recorder(1)
  watch(edit recorder, [drawn_out(7)], 20_100)
  expect recorder.full_sheets.flat_map(sheet => sheet.strokes.map(it => (it.from, it.to)))
    == List.filled_by(16, n => (12_000 + 500 * n, 12_500 + 500 * n))
  expect recorder.open_sheet.strokes.map(it => (it.from, it.to)) == [(20_000, 20_100)]
}

test "a coupling bangs once as it bites, unless it bites gently" {
  var recorder = Recorder(2)
  watch(edit recorder, [drawn_out(6, speed: 1000), drawn_out(-6, speed: -90_000)], 100)
  expect recorder.bangs == [Bang { coupling: 2, time: 1, speed: 90_000, state: :bunched }]
  watch(edit recorder, [loose, loose], 200)
  expect recorder.bangs == []
}

test "the bang to sound is the loudest that hasn't been heard" {
  var recorder = Recorder(2)
  watch(edit recorder, [drawn_out(6, speed: 500_000), loose], 1)
  watch(edit recorder, [loose, drawn_out(6, speed: 100_000)], 1)
  expect [0, 1, 2].map(time => recorder.loudest_after(time)?.coupling) == [some(1), some(2), none]
}
