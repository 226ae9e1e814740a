import ./track { Bend, bent_by }

const hump = "0.0.0.0.100.200.100.0.0.0.0"

test "any layout reads back the same" (
  bends: List<Bend>,
  loads: Loads,
  play: Play,
  middle: Distance,
  is_closed_up: Bool,
  braked: List<u8>,
) {
  handbrakes = Set.of(braked.map(at => Int(at) % loads.size + 1))
  layout = Layout { track: bent_by(bends), loads, play, middle, is_closed_up, handbrakes }
  expect parse(write(layout)) == layout
}

test "a link that has been shared keeps its meaning" {
  expect parse("{hump}-cote-10-5000-even") == Layout {
    track: Track.through([0, 0, 0, 0, 100, 200, 100, 0, 0, 0, 0]),
    loads: [:coal, :oil, :timber, :empty],
    play: 10,
    middle: 5000,
  }
}

test "a capital letter is a wagon with its handbrake set" {
  layout = parse("{hump}-CotE-10-5000-even") else panic("it wasn't read")
  expect layout.loads == [:coal, :oil, :timber, :empty] and layout.handbrakes == Set.of([1, 4])
}

test "a code that's cut short or out of range is refused" {
  too_many = "c".repeat(61)
  for rest in [
    "",
    "c-10-5000-ev",
    "-10-5000-even",
    "{too_many}-10-5000-even",
    "x-10-5000-even",
    "X-10-5000-even",
    "c-17-5000-even",
    "c-10-10001-even",
  ] {
    expect parse("{hump}-{rest}") is none
  }

  expect parse("{each("0.0", "{hump}.0", "1001.0.0.0.0.0.0.0.0.0.0")}-c-10-5000-even") is none
}

test "a track that's too steep is eased to fit" {
  layout = parse("0.0.0.0.1000.0.0.0.0.0.0-c-10-5000-even") else panic("it wasn't read")
  expect layout.track.heights == [0, 0, 300, 650, 350, 0, 0, 0, 0, 0, 0]
}
