// Everything that a key can do. The help sheet is made from the same list.
import widgets/shortcuts { Command, Keys, Listener }
import ./changes { Direction }
import ./draft
import ./editor
import ./picking
import ./replay
import ./session
import ./span { Bend }

pub type Action = feed(Bend) | undo | restart | hint | watch

pub const commands: List<Command<Action>> = [
  Command { id: :feed(:up), label: "Feed Up", keys: "up" },
  Command { id: :feed(:straight), label: "Feed Straight", keys: "right" },
  Command { id: :feed(:down), label: "Feed Down", keys: "down" },
  Command { id: :undo, label: "Undo", keys: "left" },
  Command { id: :restart, label: "Restart", keys: "r" },
  Command { id: :hint, label: "Hint", keys: "h" },
  Command { id: :watch, label: "Watch, or stop watching", keys: "w" },
]

pub fn key_for(id: Action) -> Keys {
  command = commands.first_where(command => command.id == id) else panic("that has no key")
  command.keys
}

pub type Edit = nudge(Direction) | remove | unpick | undo

pub const edits: List<Command<Edit>> = [
  Command { id: :nudge(:left), label: "Move a thing left", keys: "left" },
  Command { id: :nudge(:right), label: "Move it right", keys: "right" },
  Command { id: :nudge(:up), label: "Move it up", keys: "up" },
  Command { id: :nudge(:down), label: "Move it down", keys: "down" },
  Command { id: :remove, label: "Remove it", keys: "delete" },
  Command { id: :remove, label: "Remove it", keys: "backspace" },
  Command { id: :unpick, label: "Let go of it", keys: "escape" },
  Command { id: :undo, label: "Undo a change", keys: "mod+z" },
]

var listener = Listener()

fn hear_in_workshop(event: KeyEvent) {
  offered = edits.filter(command => command.id == :undo or picking.picked is not none)
  match @listener.press(event, offered) else return {
    :nudge(toward) => editor.nudge(toward)
    :remove => editor.remove_picked()
    :unpick => picking.pick(none)
    :undo => editor.undo()
  }
}

pub fn hear(event: KeyEvent) {
  // The attempt is out of sight in the workshop, so no key may change it.
  if draft.shown is not none { return hear_in_workshop(event) }
  chosen = @listener.press(event, commands) else return

  // A key that's held a little too long shouldn't spend several moves.
  if event.repeat and chosen != :undo { return }

  // The attempt is out of sight during a recording, so no key may change it.
  if replay.is_on and chosen != :watch { return }
  match chosen {
    :feed(bend) => session.feed(bend)
    :undo => session.undo()
    :restart => session.restart()
    :hint => session.ask_for_hint()
    :watch if replay.is_on => session.stop_watching()
    :watch => session.watch_recording()
  }
}
