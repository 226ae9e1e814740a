// The keyboard's shortcuts.
import widgets/shortcuts { Command }
import ./holding
import ./layouts
import ./playback
import ./session

// This is an ordinary drag, at half a meter a second.
const drag_effort = 200

pub type Shortcut =
  | nudge_left
  | nudge_right
  | snatch
  | drag_left
  | hold
  | drag_right
  | brake_off
  | brake_engine
  | brake_train
  | handbrake
  | uncouple
  | previous
  | next
  | pause
  | reset

pub const commands: List<Command<Shortcut>> = [
  Command { id: :nudge_left, label: "Nudge to the left", keys: "a" },
  Command { id: :nudge_right, label: "Nudge to the right", keys: "d" },
  Command { id: :snatch, label: "Snatch the wagon", keys: "s" },
  Command { id: :drag_left, label: "Drag to the left, while held", keys: "z" },
  Command { id: :hold, label: "Hold the wagon back, while held", keys: "x" },
  Command { id: :drag_right, label: "Drag to the right, while held", keys: "c" },
  Command { id: :brake_off, label: "Brake lever to Off", keys: "v" },
  Command { id: :brake_engine, label: "Brake lever to Engine", keys: "b" },
  Command { id: :brake_train, label: "Brake lever to Train", keys: "n" },
  Command { id: :handbrake, label: "Set or release the handbrake", keys: "h" },
  Command { id: :uncouple, label: "Uncouple from the wagon ahead", keys: "u" },
  Command { id: :previous, label: "Choose the wagon ahead", keys: "q" },
  Command { id: :next, label: "Choose the wagon behind", keys: "e" },
  Command { id: :pause, label: "Pause or play", keys: "p" },
  Command { id: :reset, label: "Reset the train", keys: "r" },
]

var listener = shortcuts.Listener()

pub fn press(event: KeyEvent) {
  shortcut = @listener.press(event, commands) else return

  // A held key runs along the train, but its nudges mustn't pile up into a snatch.
  if event.repeat and shortcut is not :previous | :next { return }
  match shortcut {
    :nudge_left => session.nudge(:left)
    :nudge_right => session.nudge(:right)
    :snatch => session.snatch()
    :drag_left => holding.grab_by_key(event.code, -drag_effort)
    :hold => holding.grab_by_key(event.code, 0)
    :drag_right => holding.grab_by_key(event.code, drag_effort)
    :brake_off => session.set_lever(:off)
    :brake_engine => session.set_lever(:engine)
    :brake_train => session.set_lever(:train)
    :handbrake => layouts.toggle_handbrake()
    :uncouple => session.uncouple()
    :previous => session.choose(max(session.chosen - 1, 0))
    :next => session.choose(min(session.chosen + 1, session.railway.train.wagon_count()))
    :pause => playback.toggle_pause()
    :reset => layouts.reset()
  }
}

pub fn release(event: KeyEvent) { holding.release_key(event.code) }
