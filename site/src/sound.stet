// The clank of a coupling that bites. The bangs travel from the left speaker to the right.
import browser
import ./recorder { Bang }
import ./session

// Metal rings at pitches that aren't multiples of one another.
const overtones = [1.0, 2.76, 5.4, 8.93]
const ring_seconds = 0.11

pub var is_on = false

// A browser allows sound only after a click or a key press.
var audio: AudioContext? = none

pub fn toggle() {
  if @audio is none and window.supports("AudioContext") { @audio = AudioContext() }
  @is_on = not @is_on
}

task listen {
  run while @is_on

  loop {
    heard_until = session.railway.recorder.time
    _ = await Window.next_frame()

    // More than one clank in a frame would only make a roar.
    if session.railway.recorder.loudest_after(heard_until) is some(bang) { clank(bang) }
  }
}

fn clank(bang: Bang) {
  context = @audio else return
  now = context.current_time
  share_of_train = F64(bang.coupling) / F64(session.bodies.size)
  speakers = StereoPannerNode(context, pan: 1.6 * share_of_train - 0.8)
  volume = GainNode(context)
  volume.gain.set_value_at_time(0.1 * bang.loudness(), now)
  volume.gain.exponential_ramp_to_value_at_time(0.0001, now + ring_seconds)
  volume.connect(speakers)
  speakers.connect(context.destination)

  // A heavy wagon sounds lower, and no two sound quite alike.
  pitch = 3800.0 / F64(session.bodies[bang.coupling].grams()).sqrt() + F64(bang.coupling * 17 % 40)
  for overtone in overtones {
    tone = OscillatorNode(context, frequency: pitch * overtone, type: :triangle)
    tone.connect(volume)
    tone.start(now)
    tone.stop(now + ring_seconds)
  }
}
