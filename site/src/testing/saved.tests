// Reads and writes what a test's browser has saved.
import test_tabs { BrowserTab, TabStorageArea, open_blank_tab }

// The texts in one area of the storage. All of a browser's tabs share the local one.
pub type Stored = Map<Text, Text?>

pub fn stored(tab: BrowserTab, area: TabStorageArea = :local) -> Stored {
  Map.of(tab.stored_keys(area), key => (key, tab.stored(area, key)))
}

pub fn all_saved(tab: BrowserTab) -> (Stored, Stored) { (stored(tab), stored(tab, area: :session)) }

// Makes these writes reach the tab's browser. A test's tabs take turns and hear of every write, so
// a tab that runs at the same time as another, or is away, is given a browser of its own.
pub fn pass_on(tab: BrowserTab, before: Stored, after: Stored, is_heard: Bool = true) {
  for key in Set.of(before.keys() + after.keys()) {
    text = after.get(key) else none
    if text != (before.get(key) else none) { tab.store(:local, key, text, is_heard: is_heard) }
  }
}

// Has another tab take these steps while this one is away or frozen, so that it finds only their
// outcome.
pub fn while_away(tab: BrowserTab, is_heard: Bool, steps: fn(BrowserTab)) {
  (before, other) = (stored(tab), open_blank_tab("elsewhere"))
  pass_on(other, stored(other), before)
  other.visit("/")
  steps(other)
  pass_on(tab, before, stored(other), is_heard: is_heard)
  other.close()
}
