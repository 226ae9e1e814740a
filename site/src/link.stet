// Writes a layout as a short code for a link, and reads it back. A code has the posts' heights, a
// letter for each load, the free play, the train's place and its spacing, as in
// "0.0.0.0.100.200.100.0.0.0.0-ccote-10-5000-even". A wagon's letter is a capital if its
// handbrake is set.
import ./coupling { Play }
import ./railway { Layout }
import ./track { Distance, Height, Track }
import ./train { Loads }
import ./vehicle { Cargo }

pub fn write(layout: Layout) -> Text {
  heights = layout.track.heights.map(height => "{height}").join(".")
  var loads = ""
  for index, cargo in layout.loads {
    letter = cargo.name.first_bytes(1)
    loads.add(if layout.handbrakes.has(index + 1) { letter.upper_ascii() } else { letter })
  }

  spacing = if layout.is_closed_up { "closed" } else { "even" }
  "{heights}-{loads}-{layout.play}-{layout.middle}-{spacing}"
}

pub fn parse(code: Str) -> Layout? {
  [heights, loads, play, middle, spacing] = code.split('-').list() else return none
  if spacing is not "closed" | "even" { return none }
  Layout {
    track: try parse_track(heights),
    loads: try parse_loads(loads.lower_ascii()),
    play: try Play.of(try play.to_int()),
    middle: try Distance.of(try middle.to_int()),
    is_closed_up: spacing == "closed",
    handbrakes: parse_handbrakes(loads),
  }
}

fn parse_track(text: Str) -> Track? {
  var heights = List<Height>()
  for word in text.split('.') { heights.push(try Height.of(try word.to_int())) }

  if heights.size == track.post_count { Track.through(heights) } else { none }
}

fn parse_loads(letters: Str) -> Loads? {
  var loads = List<Cargo>()
  for letter in letters.bytes {
    loads.push(try Cargo.all.first_where(cargo => cargo.name[0] == letter))
  }

  Loads.of(loads)
}

fn parse_handbrakes(letters: Str) -> Set<Int> {
  var wagons = Set<Int>()
  for index, letter in letters.bytes {
    if letter is 'A'..='Z' { wagons.add(index + 1) }
  }

  wagons
}
