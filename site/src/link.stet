// Writes a layout as a short code for a link, and reads it back. A code has the posts' heights, a
// letter for each load, the free play, the train's place and its spacing, as in
// "0.0.0.0.100.200.100.0.0.0.0-ccote-10-5000-even".
import ./coupling { Play }
import ./railway { Layout }
import ./track { Distance, Height, Track }
import ./train { Loads }
import ./vehicle { Cargo }

pub fn write(layout: Layout) -> Text {
  heights = layout.track.heights.map(height => "{height}").join(".")
  loads = layout.loads.map(cargo => "{Char(cargo.name[0])}").join("")
  spacing = if layout.is_closed_up { "closed" } else { "even" }
  "{heights}-{loads}-{layout.play}-{layout.middle}-{spacing}"
}

pub fn parse(code: Str) -> Layout? {
  [heights, loads, play, middle, spacing] = code.split('-').list() else return none
  if spacing is not "closed" | "even" { return none }
  Layout {
    track: try parse_track(heights),
    loads: try parse_loads(loads),
    play: try Play.of(try play.to_int()),
    middle: try Distance.of(try middle.to_int()),
    is_closed_up: spacing == "closed",
  }
}

fn parse_track(text: Str) -> Track? {
  var heights = List<Height>()
  for word in text.split('.') { heights.push(try Height.of(try word.to_int())) }

  if heights.size == track.post_count { Track.through(heights) } else { none }
}

fn parse_loads(letters: Str) -> Loads? {
  var loads = List<Cargo>()
  for letter in letters.bytes {
    loads.push(try Cargo.all.first_where(cargo => cargo.name[0] == letter))
  }

  Loads.of(loads)
}
