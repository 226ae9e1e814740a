// The railway that's on the page, and the loop that runs it.
import ./camera { Camera }
import ./rail { Rail, millimeters }
import ./scenes
import ./screen

// A hidden tab gets no frames, so a long gap counts as this many milliseconds.
const longest_frame = 100.0

pub var railway = scenes.open(:hills)

// The vehicle that the close-up follows, and that the buttons act on.
pub var chosen = scenes.star(:hills)
live chosen_along = millimeters(@railway.train.vehicles[@chosen].position)

// How far along the track the close-up is looking, in millimeters.
var gaze = @chosen_along

pub live camera = Camera(@rail, @gaze, screen.width)
pub live track = @railway.layout.track
pub live rail = Rail(@track)
pub live poses = @rail.poses(@railway.train)
pub live bodies = @railway.train.vehicles.map(vehicle => vehicle.body)
pub live couplings = @railway.train.couplings()

task run_railway {
  var last_frame = await Window.next_frame(), owed = 0.0
  loop {
    now = await Window.next_frame()
    elapsed = min(now - last_frame, longest_frame)
    last_frame = now

    owed += elapsed
    milliseconds = owed.floor().to_int_clamped()
    owed -= F64(milliseconds)
    @railway.run(milliseconds)
    @gaze = camera.glide(@gaze, @chosen_along, elapsed)
  }
}
