// The track is a strip of fixed length that rests on posts. Raising or lowering a post bends it.

pub const post_count = 11

// These are in millimeters, and lengths are measured along the rails.
pub const span = 1000
pub const length = (post_count - 1) * span
pub const max_height = 1000
pub const max_rise = 350

pub type Distance = Int where 0 <= it <= length
pub type Height = Int where 0 <= it <= max_height
pub type Post = Int where 0 <= it < post_count

pub type Track { pub readonly heights: List<Height> }
  claim @heights.size == post_count
  claim every post in 1..post_count { is_gentle(@heights[post - 1], @heights[post]) }

spec fn is_gentle(from: Int, to: Int) -> Bool { -max_rise <= to - from <= max_rise }

pub fn Track.level() -> Track { Track { heights: List.filled(post_count, 0) } }

// Bends a track to each height in turn, from the left.
pub fn Track.through(heights: [Height]) -> Track {
  require heights.size == post_count

  // Heights that a track could have are kept, so a link gives back the track that was shared.
  spec is_possible = every post in 1..post_count { is_gentle(heights[post - 1], heights[post]) }
  claim if is_possible { result.heights == heights }

  var track = Track.level()
  for post, height in heights {
    invariant if is_possible {
      every done in 0..post { track.heights[done] == heights[done] }
    }

    track.bend(post, height)
  }

  track
}

// Moves one post. The others come along only as far as they must to keep the track from being too
// steep.
pub fn Track.bend(edit self, post: Post, height: Height) {
  claim @heights[post] == height

  // Any other post stays put, unless it's left as far from this one as the track allows, on the
  // side that it came from.
  claim every other in 0..post_count {
    (was, now, reach) = ((old @heights)[other], @heights[other], (other - post).abs() * 350)
    now == was or was < now == height - reach or was > now == height + reach
  }

  @heights = List.filled_by(post_count, other => {
    within(@heights[other], (other - post).abs() * max_rise, height)
  })
}

fn within(height: Height, reach: Size, anchor: Height) -> Height {
  height.clamp(anchor - reach, anchor + reach)
}

// How steeply the track climbs to the right, in millionths, at `along` millimeters from its left
// end. Between two posts it follows a cubic curve.
pub fn Track.grade(self, along: Distance) -> Int {
  // Between two posts it never slopes against them, so it has no hump or dip that nobody made.
  spec before = min(along / 1000, 9)
  claim if @heights[before + 1] >= @heights[before] { result >= 0 }
  claim if @heights[before + 1] <= @heights[before] { result <= 0 }

  post = min(along / span, post_count - 2)
  (done, left) = (along - post * span, (post + 1) * span - along)
  between = 6 * @rise_after(post) * done * left
  leaving = @tilt(post) * left * (left - 2 * done)
  arriving = @tilt(post + 1) * done * (done - 2 * left)
  if @rise_after(post) >= 0 {
    proof never_falls(@rise_after(post), @tilt(post), @tilt(post + 1), done, left)
  } else {
    proof never_falls(-@rise_after(post), -@tilt(post), -@tilt(post + 1), done, left)
  }

  (between + leaving + arriving) / span
}

// A rising cubic doesn't dip, if neither end is more than twice as steep as the whole.
proof fn never_falls(rise: Int, first: Int, last: Int, done: Int, left: Int) {
  require 0 <= first <= 2 * rise and 0 <= last <= 2 * rise and done >= 0 and left >= 0

  claim 6 * rise * done * left + first * left * (left - 2 * done) + last * done * (done - 2 * left)
    >= 0

  // The sum comes apart into these four terms, and none of them is negative.
  least = min(first, last)
  prove least * (left - done) * (left - done) >= 0
  prove (first - least) * left * left >= 0
  prove (last - least) * done * done >= 0
  prove (6 * rise - 2 * first - 2 * last + 2 * least) * done * left >= 0
}

fn Track.rise_after(self, post: Int) -> Int { @heights[post + 1] - @heights[post] }

// The slope at a post, as the rise over one span. The track is level at its ends, on a summit and
// in a dip. Elsewhere the harmonic mean keeps it from overshooting the next post.
fn Track.tilt(self, post: Post) -> Int {
  claim if post > 0 { is_up_to_twice(result, @rise_after(post - 1)) }
  claim if post < post_count - 1 { is_up_to_twice(result, @rise_after(post)) }

  if post == 0 or post == post_count - 1 { return 0 }
  (before, after) = (@rise_after(post - 1), @rise_after(post))
  if before * after <= 0 { 0 } else { 2 * before * after / (before + after) }
}

spec fn is_up_to_twice(tilt: Int, rise: Int) -> Bool {
  0 <= tilt <= 2 * rise or 2 * rise <= tilt <= 0
}
