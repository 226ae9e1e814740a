type Stay = Int where 1 <= it <= 120

// For a while, the air is applied or not, and each of four couplings has some latch.
data Spell { is_applied: Bool, latches: [Latch; 4], milliseconds: Stay }

// The rule in its own words, given what happened in each millisecond so far.
fn was_on(past: [Spell], wagon: Int, time: Int) -> Bool {
  if time < 50 { return false }
  earlier = past[time - 50]
  earlier.latches[wagon - 1] != :coupled
    or if wagon == 1 { earlier.is_applied } else { was_on(past, wagon - 1, time - 50) }
}

test "each air brake follows what was ahead of it 50 ms earlier" (spells: List<Spell>) {
  var pipe = Pipe(4), past = List<Spell>()
  for spell in spells {
    for _ in 0..spell.milliseconds {
      pipe.step(spell.is_applied, spell.latches)
      past.push(spell)
      for wagon in 1..=4 { expect pipe.is_on(wagon) == was_on(past, wagon, past.size) }
    }
  }
}

test "applications and releases of a single millisecond all reach wagon 60, three seconds later" {
  var pipe = Pipe(60), times = List<Int>()
  for time in 0..3200 {
    if pipe.is_on(60) { times.push(time) }
    pipe.step(time is 0 | 2 | 3 | 49, List.filled(60, Latch.coupled))
  }

  expect times == [3000, 3002, 3003, 3049]
}
