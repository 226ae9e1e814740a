import ./track { Bend, Track, bent_by }

test "a point of the picture is found on the table when the camera leans" {
  // Leaning by 30 degrees, 250 units to the right is 200 mm up that slope.
  leaning = Camera {
    along: 0.0,
    focus: Pose { x: 1000.0, height: 500.0, slope: 30.0.to_radians() },
    width: 1200.0,
  }

  expect leaning.place_at(850.0, eye_level).distance_to(Pose { x: 1173.2, height: 600.0 }) < 0.1
  expect leaning.place_at(600.0, eye_level - 125.0).distance_to(Pose { x: 950.0, height: 586.6 })
    < 0.1
  expect leaning.transform() == "translate(600 116) scale(1.25) rotate(30) translate(-1000 500)"
}

test "a vehicle at either buffer stop is in the picture" {
  along = each(36.0, 9964.0)
  near_end = Camera(Rail(Track.level()), along, each(420.0, 1200.0))
  expect (along - near_end.focus.x).abs() + 36.0 < near_end.span() / 2.0
}

fn is_in_picture(shot: Camera, place: Pose) -> Bool {
  corner = shot.place_at(0.0, 0.0)
  (x, y) = (place.x - corner.x, place.height - corner.height)
  (sine, cosine) = (shot.focus.slope.sin(), shot.focus.slope.cos())
  0.0 <= (x * cosine + y * sine) * zoom <= shot.width
    and 0.0 <= (x * sine - y * cosine) * zoom <= height
}

type Width = Int where 420 <= it <= 1200

// The arrow's top is 70 mm above the rail. A word reaches 33 mm below it, and 78 mm to each side.
test "wherever a vehicle is on any track, its arrow and its couplings' words are in the picture" (
  bends: List<Bend>,
  width: Width,
) {
  rail = Rail(bent_by(bends))
  for along in 36..=9964 by 73 {
    shot = Camera(rail, F64(along), F64(width))
    expect is_in_picture(shot, rail.at(F64(along)).raised(70.0))
    for side in [-78, -22, 22, 78] {
      if 36 < along + side < 9964 {
        expect is_in_picture(shot, rail.at(F64(along + side)).raised(-33.0))
      }
    }
  }
}
