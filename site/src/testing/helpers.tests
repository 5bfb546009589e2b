// Steps and readings that the page tests share.
import json
import test_tabs { BrowserTab, css, open_blank_tab, open_tab, wait }
import ../design { Design }
import ../older_list { OlderList }
import ../span { Bend, written }

// A few moves to try, which is enough to get into a dead end on each level that has one.
pub type Walk = List<Bend> where it.size <= 8

// The simulated browser has no audio, so with the sound on a test would move to Chromium.
pub fn open_muted() -> BrowserTab {
  tab = open_tab("/")
  if tab.attribute("Mute", "aria-pressed") == "false" { tab.click("Mute") }
  tab
}

// Presses the buttons for these moves, and lets the span come to rest.
pub fn play(tab: BrowserTab, moves: Literal) {
  for bend in written(moves) { tab.click(bend.label) }
  wait(2s)
}

// The moves, the par and the parcels.
pub fn tally(tab: BrowserTab) -> List<Text> { tab.texts(css(".tally dd")) }

pub fn status(tab: BrowserTab) -> Text { tab.texts(css(".message")).join("") }

// Where the span's joints are drawn, from the first hinge to the tip.
pub fn drawn_span(tab: BrowserTab) -> Text {
  points = tab.attribute(css(".spine"), "points") else panic("there's no span")
  points.strip_prefix("-100.0,0.0 ") else panic("the tail has moved")
}

// Whether a bead for this bend is drawn at this place on the bridge.
pub fn has_bead(tab: BrowserTab, name: Str, place: Str) -> Bool {
  tab.count(css(".caterpillar .bend-{name}[transform='translate({place})']")) == 1
}

// Opens the list, reads each mark of an attempt with its level's number, and closes the list.
pub fn marks(tab: BrowserTab) -> List<Text> {
  tab.click("Levels")
  var found = List<Text>()
  for index in 0..tab.count(css(".tile")) {
    for mark in tab.texts(css("#score-{index} .place")) { found.push("{index + 1}: {mark}") }
  }

  tab.click("Close")
  found
}

pub fn open_level(tab: BrowserTab, name: Str) {
  tab.click("Levels")
  tab.click(name)
}

pub fn heading(tab: BrowserTab) -> Text { tab.texts(css("h2")).join("") }

// A tab in a browser that already has these levels, as an older page saved them.
pub fn open_with(designs: [Design]) -> BrowserTab {
  tab = open_muted()
  tab.store(:local, "shelf", json.encode(OlderList { designs }))
  tab
}

// Opens the list, reads each of your levels with its score and its mark, and closes the list.
pub fn your_levels(tab: BrowserTab) -> List<Text> {
  tab.click("Levels")
  found = List.filled_by(tab.count(css(".own")), i => {
    tab.texts(css(".own:nth-child({i + 1}) :is(strong, small, .place)")).join(" | ")
  })

  tab.click("Close")
  found
}

pub fn all_saved(tab: BrowserTab) -> List<Text?> {
  tab.stored_keys(:local).map(key => tab.stored(:local, key))
    + tab.stored_keys(:session).map(key => tab.stored(:session, key))
}

pub fn press_delete(tab: BrowserTab, name: Str, answer: Str = "Delete") {
  tab.click("Levels")
  tab.click("Delete {name}")
  tab.click(css(".confirm button", text: answer))
  tab.click("Close")
}

// Shares one of your levels, and returns the link that's copied.
pub fn copy_link(tab: BrowserTab, name: Str) -> Text {
  tab.click("Levels")
  tab.click("Share {name}")
  tab.click("Copy link")
  link = tab.copied() else panic("nothing was copied")
  expect tab.value("Link") == link and tab.is_visible("Copied.")
  tab.press("escape")
  tab.click("Close")
  link
}

pub fn build(tab: BrowserTab) {
  tab.click("Levels")
  tab.click("Build a level")
}

pub fn press_discard(tab: BrowserTab, answer: Str = "Discard") {
  tab.click("Discard")
  tab.click(css(".confirm button", text: answer))
}

// After a win, the heading and the result each have this button.
pub fn go_back(tab: BrowserTab) {
  tab.click(css(".about button", text: "Back to the workshop"))
}

pub fn verdict(tab: BrowserTab) -> Text { tab.texts(css(".verdict")).join("") }

// Why the workshop refused the last change, or "" if it didn't.
pub fn complaint(tab: BrowserTab) -> Text { tab.texts(css(".note.refused")).join("") }

// Each piece of the draft with its place, as in "Parcel at 4, 2": hazards, landing, then parcels.
pub fn pieces(tab: BrowserTab) -> List<Text> {
  List.filled_by(tab.count(css(".handle")), i => {
    tab.name_of(css(".board > :nth-child({i + 1} of .handle)"))
  })
}

pub fn selection(tab: BrowserTab) -> Text { tab.texts(css("#selected")).join("") }

// Takes the piece that's selected to this place, by the arrow keys.
pub fn steer(tab: BrowserTab, x: Int, y: Int) {
  for _ in 0..30 {
    numbers = selection(tab).replace("−", "-").replace(",", "").words().list()
    [column, row] = numbers.filter_map(word => word.to_int()) else panic("nothing is selected")
    if (column, row) == (x, y) { return }
    tab.press(
      if row < y { "up" } else if row > y { "down" } else if column < x { "right" } else { "left" }
    )
  }

  panic("it didn't get there")
}

pub fn add_at(tab: BrowserTab, sort: Str, x: Int, y: Int) {
  tab.click("Add {sort}")
  steer(tab, x, y)
}

// What all of a browser's tabs share.
pub type Stored = Map<Text, Text?>

pub fn stored(tab: BrowserTab) -> Stored {
  Map.of(tab.stored_keys(:local), key => (key, tab.stored(:local, key)))
}

// Makes these writes reach the tab's browser. A test's tabs take turns and hear of every write, so
// a tab that runs at the same time as another, or is away, is given a browser of its own.
pub fn pass_on(tab: BrowserTab, before: Stored, after: Stored, is_heard: Bool = true) {
  for key in Set.of(before.keys() + after.keys()) {
    text = after.get(key) else none
    if text != (before.get(key) else none) { tab.store(:local, key, text, is_heard: is_heard) }
  }
}

// Makes First Stretch into the Detour draft.
pub fn build_detour(tab: BrowserTab) {
  build(tab)
  add_at(tab, "parcel", -1, 3)
}

pub fn save_as(tab: BrowserTab, name: Str) {
  tab.type("Name", name)
  tab.click("Save")
}

// The question that's waiting for an answer, or "" if there's none.
pub fn question(tab: BrowserTab) -> Text { tab.texts(css(".confirm h2")).join("") }

// Has another tab take these steps while this one is away or frozen, so that it finds only their
// outcome.
pub fn while_away(tab: BrowserTab, is_heard: Bool, steps: fn(BrowserTab)) {
  (before, other) = (stored(tab), open_blank_tab("elsewhere"))
  pass_on(other, stored(other), before)
  other.visit("/")
  steps(other)
  pass_on(tab, before, stored(other), is_heard: is_heard)
  other.close()
}
