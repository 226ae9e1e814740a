// The air pipe, which carries each application and release of the brakes from wagon to wagon.
import ./coupling { Latch }

// The air takes this many milliseconds to reach a wagon from the vehicle ahead.
const delay = 50

pub type Pipe {
  // For now, and for each millisecond that's already on its way, whether each wagon's air brake is
  // on. Keeping them all means that no change overtakes or swallows the one before it.
  pub readonly moments: List<List<Bool>>,
}
  claim @moments.size == 50 and @moments.all(moment => moment.size == @moments[0].size)

pub fn Pipe.new(wagons: Size) -> Pipe {
  claim result.wagon_count() == wagons and result.is_released()

  Pipe { moments: List.filled(delay, List.filled(wagons, false)) }
}

pub fn Pipe.wagon_count(self) -> Int { @moments[0].size }

pub fn Pipe.is_on(self, wagon: Int) -> Bool { @moments[0][wagon - 1] }

// Whether no air brake is on, and no application is on its way.
pub spec fn Pipe.is_released(self) -> Bool { @moments.all(moment => moment.all(it => not it)) }

// Lets a millisecond pass. The pipe is broken wherever one of the train's `latches` is undone.
pub fn Pipe.step(edit self, is_applied: Bool, latches: [Latch]) {
  require latches.size == @wagon_count()

  claim follows(self, old self, is_applied, latches)

  latest = List.filled_by(latches.size, ahead => {
    latches[ahead].is_undone() or if ahead == 0 { is_applied } else { @is_on(ahead) }
  })

  _ = @moments.remove(0)
  @moments.push(latest)
}

// Whether `now` is the pipe a millisecond after `before`. All that was on its way is a millisecond
// nearer. And 50 ms after `before`, a wagon's air brake will be on just if the coupling ahead of it
// was undone, or the air brake ahead of it was on, or it's wagon 1 and the air was applied.
pub spec fn follows(now: Pipe, before: Pipe, is_applied: Bool, latches: [Latch]) -> Bool {
  now.wagon_count() == before.wagon_count()
    and every ms in 1..50 { now.moments[ms - 1] == before.moments[ms] }
    and every wagon in 1..=now.wagon_count() {
      now.moments[49][wagon - 1]
        == (latches[wagon - 1] != :coupled
          or (wagon > 1 and before.is_on(wagon - 1))
          or (wagon == 1 and is_applied))
    }
}
