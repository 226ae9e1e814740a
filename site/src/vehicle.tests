fn wagon_at(millimeters: Int, cargo: Cargo = :coal, speed: Int = 0) -> Vehicle {
  Vehicle { body: :wagon(cargo), position: millimeters * millimeter, speed }
}

test "a force speeds up a light wagon more than a heavy one" {
  expect wagon_at(5000).speed_after(coupling.newton, Track.level()) == 5000 - 16
  expect wagon_at(5000, cargo: :empty).speed_after(-coupling.newton, Track.level()) == -12_500 + 16
}

test "friction stops a wagon, and never turns it round" {
  expect wagon_at(5000, speed: each(-16..=16)).speed_after(0, Track.level()) == 0
}

test "every load rolls downhill alike" (cargo: Cargo) {
  hump = Track.through([0, 200, 0, 0, 0, 0, 0, 0, 0, 0, 0])
  expect wagon_at(500, cargo: cargo).speed_after(0, hump) == -240 + 16
  expect wagon_at(1500, cargo: cargo).speed_after(0, hump) == 240 - 16
}

test "the buffer stops push a wagon back, and don't hold one that's leaving" {
  expect wagon_at(71).speed_after(0, Track.level()) == 5000 - 16
  expect wagon_at(9929).speed_after(0, Track.level()) == -5000 + 16
  expect wagon_at(71, speed: 900_000).speed_after(0, Track.level()) == 900_000 - 16
}

test "a drive eases off as it nears its speed, and is never stronger than its strength" {
  drive = Drive { vehicle: 0, speed: 100_000, strength: 500_000 }
  forces = [0, 99_000, 100_000, 900_000].map(speed => drive.force(speed))
  expect forces == [500_000, 30_000, 0, -500_000]
}

test "a brake's force is the same for any load, so it slows a light wagon more" {
  (cargo, brake, loss) = each(
    (Cargo.coal, Brake.air, 500),
    (Cargo.empty, Brake.air, 1250),
    (Cargo.coal, Brake.hand, 1500),
  )
  sign = each(-1, 1)
  rolling = wagon_at(5000, cargo: cargo, speed: sign * 100_000)
  expect rolling.speed_after(0, Track.level(), brake: brake) == sign * (100_000 - 16 - loss)
}

test "a brake stops a wagon, and never turns it round" {
  rolling = wagon_at(5000, speed: each(-1516, -1, 0, 1, 1516))
  expect rolling.speed_after(0, Track.level(), brake: :hand) == 0
}

test "a standing wagon holds until its brake and friction are overcome" (cargo: Cargo) {
  (brake, force) = each((Brake.air, 100_000), (Brake.hand, 300_000))
  (standing, sign) = (wagon_at(5000, cargo: cargo), each(-1, 1))
  most = force + 16 * cargo.grams
  expect standing.speed_after(sign * most, Track.level(), brake: brake) == 0
  expect standing.speed_after(sign * (most + cargo.grams), Track.level(), brake: brake) == sign
}
