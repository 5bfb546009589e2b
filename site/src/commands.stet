// Everything that a key can do. The help sheet is made from the same list.
import widgets/shortcuts { Command, Keys, Listener }
import ./draft
import ./replay
import ./session
import ./span { Bend }

pub type Action = feed(Bend) | undo | restart | hint | watch

pub const commands: List<Command<Action>> = [
  Command { id: :feed(:up), label: "Feed Up", keys: "up" },
  Command { id: :feed(:straight), label: "Feed Straight", keys: "right" },
  Command { id: :feed(:down), label: "Feed Down", keys: "down" },
  Command { id: :undo, label: "Undo", keys: "left" },
  Command { id: :restart, label: "Restart", keys: "r" },
  Command { id: :hint, label: "Hint", keys: "h" },
  Command { id: :watch, label: "Watch, or stop watching", keys: "w" },
]

pub fn key_for(id: Action) -> Keys {
  command = commands.first_where(command => command.id == id) else panic("that has no key")
  command.keys
}

var listener = Listener()

pub fn hear(event: KeyEvent) {
  // The attempt is out of sight in the workshop, so no key may change it.
  if draft.shown is not none { return }
  chosen = @listener.press(event, commands) else return

  // A key that's held a little too long shouldn't spend several moves.
  if event.repeat and chosen != :undo { return }

  // The attempt is out of sight during a recording, so no key may change it.
  if replay.is_on and chosen != :watch { return }
  match chosen {
    :feed(bend) => session.feed(bend)
    :undo => session.undo()
    :restart => session.restart()
    :hint => session.ask_for_hint()
    :watch if replay.is_on => session.stop_watching()
    :watch => session.watch_recording()
  }
}
