// Reads and writes what a test's browser has saved.
import json
import test_tabs { BrowserTab, TabStorageArea, open_blank_tab }
import ../design { Design, key_prefix }
import ../older_list { OlderList }
import ../shelf { Entry }
import ./helpers { open_muted }

// The texts in one area of the storage. All of a browser's tabs share the local one.
pub type Stored = Map<Text, Text?>

pub fn stored(tab: BrowserTab, area: TabStorageArea = :local) -> Stored {
  Map.of(tab.stored_keys(area), key => (key, tab.stored(area, key)))
}

pub fn all_saved(tab: BrowserTab) -> (Stored, Stored) { (stored(tab), stored(tab, area: :session)) }

// The two forms that Your levels can be saved in. Today's page adds only entries.
pub type Form = entries | older_list

// The test runs once with each.
pub fn each_form() -> Form { each(Form.entries, Form.older_list) }

// Makes these the only levels that are saved in that form, as another tab would.
pub fn store_levels(tab: BrowserTab, form: Form, designs: [Design], is_heard: Bool = true) {
  if form == :older_list {
    return tab.store(:local, "shelf", json.encode(OlderList { designs }), is_heard: is_heard)
  }

  before = stored(tab)
  var after = copy before
  after.retain((key, _) => not key.starts_with(key_prefix))
  for i, design in designs {
    after[design.layout.key()] = json.encode(Entry { design, place: i + 1 })
  }

  pass_on(tab, before, after, is_heard: is_heard)
}

// A tab in a browser that already has these levels.
pub fn open_with(form: Form, designs: [Design]) -> BrowserTab {
  tab = open_muted()
  store_levels(tab, form, designs)
  tab
}

// Makes these writes reach the tab's browser. A test's tabs take turns and hear of every write, so
// a tab that runs at the same time as another, or is away, is given a browser of its own.
pub fn pass_on(tab: BrowserTab, before: Stored, after: Stored, is_heard: Bool = true) {
  for key in Set.of(before.keys() + after.keys()) {
    text = after.get(key) else none
    if text != (before.get(key) else none) { tab.store(:local, key, text, is_heard: is_heard) }
  }
}

// Has another tab take these steps while this one is away or frozen, so that it finds only their
// outcome.
pub fn while_away(tab: BrowserTab, is_heard: Bool, steps: fn(BrowserTab)) {
  (before, other) = (stored(tab), open_blank_tab("elsewhere"))
  pass_on(other, stored(other), before)
  other.visit("/")
  steps(other)
  pass_on(tab, before, stored(other), is_heard: is_heard)
  other.close()
}
