import ./track { Track }

test "a point of the picture is found on the table when the camera leans" {
  // Leaning by 30 degrees, 250 units to the right is 200 mm up that slope.
  leaning = Camera {
    along: 0.0,
    focus: Pose { x: 1000.0, height: 500.0, slope: 30.0.to_radians() },
    width: 1200.0,
  }

  expect leaning.place_at(850.0, eye_level).distance_to(Pose { x: 1173.2, height: 600.0 }) < 0.1
  expect leaning.place_at(600.0, eye_level - 125.0).distance_to(Pose { x: 950.0, height: 586.6 })
    < 0.1
  expect leaning.transform() == "translate(600 116) scale(1.25) rotate(30) translate(-1000 500)"
}

test "a vehicle at either buffer stop is in the picture" {
  along = each(36.0, 9964.0)
  near_end = Camera(Rail(Track.level()), along, each(420.0, 1200.0))
  expect (along - near_end.focus.x).abs() + 36.0 < near_end.span() / 2.0
}
