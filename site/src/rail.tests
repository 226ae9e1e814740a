import ./vehicle { Brake }
import ./track { Bend, bent_by }

test "a level rail is as wide as the track is long" {
  rail = Rail(Track.level())
  expect rail.at(1234.5).x.is_near(1234.5, 1e-6)
  expect rail.at_post(10) == Pose { x: 10_000.0, height: 0.0 }
}

test "the rail rests on every post, and wagons are drawn in order" (bends: List<Bend>) {
  bent = bent_by(bends)
  rail = Rail(bent)
  for post, height in bent.heights { expect (rail.at_post(post).height - F64(height)).abs() < 1.0 }

  poses = rail.poses(Train(List.filled(60, :coal), 10, 5000))
  for n in 1..poses.size {
    (across, up) = (poses[n].x - poses[n - 1].x, poses[n].height - poses[n - 1].height)
    expect across > 80.0 and (across.hypot(up) - 100.0).abs() < 0.5
    expect nearest(poses, poses[n].x - 30.0) == n
  }
}

test "a parted coupling stays on the rail, just behind the vehicle that ran away" {
  var train = Train([:coal], 10, 5050)
  train.knock(0, -2000 * millimeter)
  train.step(Track.level(), [], train.vehicles.map(_ => Brake.off))
  expect Rail(Track.level()).at_coupling(train, 1).x.is_near(3100.0, 0.01)
}
