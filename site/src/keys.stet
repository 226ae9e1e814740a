// The keyboard's shortcuts.
import widgets/shortcuts { Command }
import ./session

pub type Shortcut = nudge_left | nudge_right | snatch | previous | next | pause | reset

pub const commands: List<Command<Shortcut>> = [
  Command { id: :nudge_left, label: "Nudge to the left", keys: "a" },
  Command { id: :nudge_right, label: "Nudge to the right", keys: "d" },
  Command { id: :snatch, label: "Snatch the wagon", keys: "s" },
  Command { id: :previous, label: "Choose the wagon ahead", keys: "q" },
  Command { id: :next, label: "Choose the wagon behind", keys: "e" },
  Command { id: :pause, label: "Pause or play", keys: "p" },
  Command { id: :reset, label: "Reset the train", keys: "r" },
]

var listener = shortcuts.Listener()

pub fn press(event: KeyEvent) {
  shortcut = @listener.press(event, commands) else return

  // A held key runs along the train, but its nudges mustn't pile up into a snatch.
  if event.repeat and shortcut is not :previous | :next { return }
  match shortcut {
    :nudge_left => session.nudge(:left)
    :nudge_right => session.nudge(:right)
    :snatch => session.snatch()
    :previous => session.choose(max(session.chosen - 1, 0))
    :next => session.choose(min(session.chosen + 1, session.railway.train.wagon_count()))
    :pause => session.toggle_pause()
    :reset => session.reset()
  }
}
