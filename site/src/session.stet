// The railway that's on the page, and the loop that runs it.
import ./rail { Rail }
import ./scenes

// A hidden tab gets no frames, so a long gap counts as this many milliseconds.
const longest_frame = 100.0

pub var railway = scenes.open(:hills)

pub live track = @railway.layout.track
pub live rail = Rail(@track)
pub live poses = @rail.poses(@railway.train)
pub live bodies = @railway.train.vehicles.map(vehicle => vehicle.body)
pub live couplings = @railway.train.couplings()

task run_railway {
  var last_frame = await Window.next_frame(), owed = 0.0
  loop {
    now = await Window.next_frame()
    owed += min(now - last_frame, longest_frame)
    last_frame = now

    milliseconds = owed.floor().to_int_clamped()
    owed -= F64(milliseconds)
    @railway.run(milliseconds)
  }
}
