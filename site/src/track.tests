// A generated test gets any track from a list of these.
pub type Bend = (Post, Height)

pub fn bent_by(bends: [Bend]) -> Track {
  var bent = Track.level()
  for (post, height) in bends { bent.bend(post, height) }

  bent
}

test "a post that's raised a little leaves the others alone" {
  var track = Track.level()
  track.bend(4, 350)
  expect track.heights == [0, 0, 0, 0, 350, 0, 0, 0, 0, 0, 0]
}

test "a post that's moved a long way brings its neighbors with it" {
  var track = Track.level()
  track.bend(4, 1000)
  expect track.heights == [0, 0, 300, 650, 1000, 650, 300, 0, 0, 0, 0]
  track.bend(5, 0)
  expect track.heights == [0, 0, 300, 650, 350, 0, 300, 0, 0, 0, 0]
}

test "a hump is steepest halfway up, and level at its foot and its top" {
  track = Track.through([0, 200, 0, 0, 0, 0, 0, 0, 0, 0, 0])
  grades = [0, 500, 1000, 1500, 2000, length].map(along => track.grade(along))
  expect grades == [0, 300_000, 0, -300_000, 0, 0]
}

test "a long climb has no steps in it" {
  track = Track.through([0, 100, 200, 300, 400, 500, 600, 700, 800, 900, 1000])
  for along in 1000..=9000 by 125 { expect track.grade(along) == 100_000 }
}

test "the grades add up to each post's height" (bends: List<Bend>) {
  track = bent_by(bends)
  var climbed = 0
  for post in 1..post_count {
    for along in (post - 1) * span + 5..post * span by 10 {
      expect track.grade(along).abs() <= 525_000
      climbed += 10 * track.grade(along)
    }

    expect (climbed - (track.heights[post] - track.heights[0]) * 1_000_000).abs() < 200_000
  }
}
