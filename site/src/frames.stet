// The frame loop, which runs the railway and moves the close-up.
import ./gaze
import ./playback
import ./session

// A hidden tab gets no frames, so a long gap counts as this many milliseconds.
const longest_frame = 100.0

task run_railway {
  var last_frame = await Window.next_frame(), owed = 0.0
  loop {
    now = await Window.next_frame()
    elapsed = min(now - last_frame, longest_frame)
    last_frame = now

    owed += elapsed * playback.pace
    milliseconds = owed.floor().to_int_clamped()
    owed -= F64(milliseconds)
    if milliseconds > 0 { session.run(milliseconds) }

    gaze.glide_to_chosen(elapsed)
  }
}
