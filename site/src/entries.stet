// Each of the player's levels is saved under its own key. A browser has no lock on its storage, so
// tabs that wrote one list at the same moment would lose each other's levels.
import json
import storage
import widgets/toasts
import ./design { key_prefix }
import ./shelf { Entry }

var texts = read_texts()
live other_tabs = storage.watch(key_prefix, on.outside_change: read_again())

// Those that the browser had no room for. They last for this visit, and go with the next write.
var unsaved = Map<Text, Text>()

// Each entry's text, by its key.
pub live all = {
  var latest = copy @texts
  for key, text in @unsaved { latest[key] = text }
  latest
}

fn read_texts() -> Map<Text, Text> {
  var found = Map<Text, Text>()
  for key in Storage.keys(:local) {
    if key.starts_with(key_prefix) { found[key] = Storage.get(:local, key) else continue }
  }

  found
}

pub fn read_again() {
  (before, latest) = (copy @texts, read_texts())
  if latest == before { return }
  @unsaved.retain((key, _) => latest.get(key) == before.get(key))
  @texts = latest
}

pub fn is_unsaved(key: Str) -> Bool { @unsaved.has(key) }
pub fn forget_unsaved() { @unsaved.clear() }

pub fn keep(entry: Entry) {
  key = entry.design.layout.key()
  @unsaved[key] = json.encode(entry)
  write_unsaved()
  if is_unsaved(key) {
    toasts.show("This level couldn't be saved on this device.", kind: :error, duration: 12s)
  }
}

pub fn remove(key: Str) {
  _ = @unsaved.swap_remove(key)
  _ = Storage.set(:local, key, none)
  read_again()
  write_unsaved()
}

fn write_unsaved() {
  for key, text in copy @unsaved {
    if not Storage.set(:local, key, text) { continue }
    @texts[key] = text
    _ = @unsaved.swap_remove(key)
  }
}
