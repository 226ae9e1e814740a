// How a train's couplings come undone, and couple up again. coupling.stet has the rule for each
// one, and this works out which of them are being pushed.
part of train

// The numbers of the couplings that are torn or uncoupled. Each has parted, or is still bunched.
pub fn Train.undone(self) -> List<Int> {
  claim every n in 1..=@wagon_count() { result.has(n) == (@latches[n - 1] != :coupled) }
  claim result.all(n => 1 <= n <= @wagon_count() and @coupling(n).state() is :parted | :bunched)

  numbers = List.filled_by(@wagon_count(), index => index + 1)
  prove every n in 1..=@wagon_count() { numbers[n - 1] == n and numbers.has(n) }
  numbers.filter(number => @latches[number - 1].is_undone())
}

pub fn Train.partings(self) -> List<Int> {
  claim every n in 1..=@wagon_count() { result.has(n) == (@coupling(n).state() == :parted) }
  claim result.size == @couplings().count(it => it.state() == :parted)

  @undone().filter(number => @coupling(number).is_parted())
}

pub fn Train.still_bunched(self) -> List<Int> {
  claim every n in 1..=@wagon_count() {
    result.has(n) == (@latches[n - 1] != :coupled and @coupling(n).state() == :bunched)
  }

  @undone().filter(number => not @coupling(number).is_parted())
}

// Whether a vehicle has a whole coupling just ahead of it. The engine never has.
pub fn Train.can_uncouple(self, number: Int) -> Bool {
  number > 0 and not @latches[number - 1].is_undone()
}

// Undoes a coupling, unless it's undone already.
pub fn Train.uncouple(edit self, number: Int, drives: [Drive] = []) {
  require 1 <= number <= @wagon_count()

  claim is_uncoupled_at(self, old self, number)

  // Only its own pressure, or a push that reaches it, keeps the next push from counting as new.
  claim if (old @latches)[number - 1] == :coupled {
    (@latches[number - 1] == :lifted(:unready))
      == (coupling.is_squeezed(@coupling(number)) or feels_push(old @latches, number, drives))
  }

  if not @can_uncouple(number) { return }
  @latches[number - 1] = :lifted(@coupling(number).readiness(is_pushed(@latches, number, drives)))
}

// Judges each latch once the vehicles have moved. A push gets as far as it could before any latch
// changed, whichever end of the train it comes from.
fn Train.update_latches(edit self, drives: [Drive]) {
  @latches = List.filled_by(@wagon_count(), index => {
    joint = @coupling(index + 1)

    // A push matters only to a lifted pin, and this runs for each coupling every millisecond.
    is_lifted = joint.latch is :lifted(_)
    joint.next_latch(is_pushed: is_lifted and is_pushed(@latches, index + 1, drives))
  })
}

// Whether a drive is moving the vehicles on one side of this coupling toward those on the other.
fn is_pushed(latches: [Latch], number: Int, drives: [Drive]) -> Bool {
  claim result == feels_push(latches, number, drives)

  drives.any(drive => if drive.vehicle < number {
    drive.speed > 0 and not has_gap(latches[drive.vehicle..number - 1])
  } else {
    drive.speed < 0 and not has_gap(latches[number..drive.vehicle])
  })
}

fn has_gap(latches: [Latch]) -> Bool { latches.any(latch => latch is :open(_)) }

// The rest is for the claims, which keep their own wording of the rules.

// A drive counts as pushing at a coupling if it's heading that way, and no other coupling between
// them is torn or has been drawn clear.
spec fn feels_push(latches: [Latch], number: Int, drives: [Drive]) -> Bool {
  any drive in drives {
    ((drive.vehicle < number and drive.speed > 0) or (drive.vehicle >= number and drive.speed < 0))
      and every other in 1..=latches.size {
        if drive.vehicle < other < number or number < other <= drive.vehicle {
          latches[other - 1] is :coupled | :lifted(_)
        }
      }
  }
}

// Whether this coupling is undone, without being torn, and nothing else has changed.
pub spec fn is_uncoupled_at(now: Train, before: Train, number: Int) -> Bool {
  now.vehicles == before.vehicles and now.play == before.play and every n in 1..now.vehicles.size {
    if n == number and before.latches[n - 1] == :coupled {
      now.latches[n - 1] is :lifted(_)
    } else {
      now.latches[n - 1] == before.latches[n - 1]
    }
  }
}

spec fn is_latched_rightly(now: Coupling, was: Latch, is_pushed: Bool) -> Bool {
  whole = Coupling { ..now, latch: :coupled }
  match was {
    :coupled => now.latch == if whole.force() > 6_000_000 { :open(:torn) } else { :coupled }
    :open(_) => now.latch == if now.extension > 0 { was } else { :coupled }
    :lifted(_) => now.latch != :open(:torn)
      and (now.latch == :open(:drawn_clear)) == (2 * now.extension > (now.play + 20) * millimeter)
      and (now.latch == :coupled)
        == (was == :lifted(:ready) and is_pushed and coupling.is_squeezed(now))
      and if now.latch is :lifted(_) {
        (now.latch == :lifted(:unready))
          == (coupling.is_squeezed(now) or (was == :lifted(:unready) and is_pushed))
      }
  }
}
