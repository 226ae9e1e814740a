fn drawn_out(extension: Int, speed: Int = 0) -> Coupling { Coupling { extension, speed, play: 10 } }

test "the very ends of the free play are slack, however fast they're reached" {
  for extension in [-5_000_000, 0, 5_000_000] {
    coupling = drawn_out(extension, speed: each(-900_000, 0, 900_000))
    expect coupling.state() == :slack and coupling.force() == 0
  }

  expect drawn_out(5_000_001).state() == :stretched
  expect drawn_out(-5_000_001).state() == :bunched
}

test "two millimeters past the free play, it passes a newton, and more while it's still moving" {
  expect drawn_out(7 * millimeter).force() == newton
  expect drawn_out(-7 * millimeter).force() == -newton
  expect drawn_out(7 * millimeter, speed: 80_000).force() == 1_010_000
}

test "a coupling that's springing back doesn't stick" {
  expect drawn_out(5_001_000, speed: -900_000).force() == 0
  expect drawn_out(-5_001_000, speed: 900_000).force() == 0
}

test "a pull of over six newtons parts it, and no push does" {
  expect drawn_out(17 * millimeter).next_latch() == :coupled
  expect drawn_out(17 * millimeter + 2).next_latch() == :open(:torn)
  expect drawn_out(-28 * millimeter).next_latch() == :coupled
}

test "parted halves latch when they meet" {
  expect Coupling { extension: 1, play: 10, latch: :open(:torn) }.next_latch() == :open(:torn)
  expect Coupling { extension: 0, play: 10, latch: :open(:torn) }.next_latch() == :coupled
}

test "a lifted pin can push but not pull, and stays lifted until it's 10 mm past the free play" {
  (extension, state, force, next) = each(
    (-7_000_000, State.bunched, -newton, Latch.lifted(:unready)),
    (-5_000_000, State.parted, 0, Latch.lifted(:ready)),
    (0, State.parted, 0, Latch.lifted(:ready)),
    (15_000_000, State.parted, 0, Latch.lifted(:ready)),
    (15_000_001, State.parted, 0, Latch.open(:drawn_clear)),
  )
  coupling = Coupling { extension, play: 10, latch: :lifted(:ready) }
  expect coupling.state() == state and coupling.force() == force and coupling.next_latch() == next
}
