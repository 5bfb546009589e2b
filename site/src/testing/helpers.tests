// Steps and readings that the page tests share.
import test_tabs { BrowserTab, css, open_tab, role, wait }
import ../design { Design }
import ../link { write_link }
import ../span { Bend, written }

// A few moves to try, which is enough to get into a dead end on each level that has one.
pub type Walk = List<Bend> where it.size <= 8

// The simulated browser has no audio, so with the sound on a test would move to Chromium.
pub fn open_muted() -> BrowserTab {
  tab = open_tab("/")
  if tab.attribute("Mute", "aria-pressed") == "false" { tab.click("Mute") }
  tab
}

// Presses the buttons for these moves, and lets the span come to rest.
pub fn play(tab: BrowserTab, moves: Literal) {
  for bend in written(moves) { tab.click(bend.label) }
  wait(2s)
}

// The moves, the par and the parcels.
pub fn tally(tab: BrowserTab) -> List<Text> { tab.texts(css(".tally dd")) }

pub fn status(tab: BrowserTab) -> Text { tab.texts(css(".message")).join("") }

// Where the span's joints are drawn, from the first hinge to the tip.
pub fn drawn_span(tab: BrowserTab) -> Text {
  points = tab.attribute(css(".spine"), "points") else panic("there's no span")
  points.strip_prefix("-100.0,0.0 ") else panic("the tail has moved")
}

// Whether a bead for this bend is drawn at this place on the bridge.
pub fn has_bead(tab: BrowserTab, name: Str, place: Str) -> Bool {
  tab.count(css(".caterpillar .bend-{name}[transform='translate({place})']")) == 1
}

// Opens the list, reads each mark of an attempt with its level's number, and closes the list.
pub fn marks(tab: BrowserTab) -> List<Text> {
  tab.click("Levels")
  var found = List<Text>()
  for index in 0..tab.count(css(".tile")) {
    for mark in tab.texts(css("#score-{index} .place")) { found.push("{index + 1}: {mark}") }
  }

  tab.click("Close")
  found
}

pub fn open_level(tab: BrowserTab, name: Str) {
  tab.click("Levels")
  tab.click(name)
}

pub fn heading(tab: BrowserTab) -> Text { tab.texts(css("h2")).join("") }

// Opens the list, reads each of your levels with its score and its mark, and closes the list.
pub fn your_levels(tab: BrowserTab) -> List<Text> {
  tab.click("Levels")
  found = List.filled_by(tab.count(css(".own")), i => {
    tab.texts(css(".own:nth-child({i + 1}) :is(strong, small, .place)")).join(" | ")
  })

  tab.click("Close")
  found
}

pub fn press_delete(tab: BrowserTab, name: Str, answer: Str = "Delete") {
  tab.click("Levels")
  tab.click("Delete {name}")
  tab.click(css(".confirm button", text: answer))
  tab.click("Close")
}

pub fn link_to(design: Design) -> Text { "/#{write_link(design)}" }

// Opens a link to this level in the same tab, with no reload.
pub fn open_link(tab: BrowserTab, design: Design) { tab.visit(link_to(design)) }

// Shares one of your levels, and returns the link that's copied.
pub fn copy_link(tab: BrowserTab, name: Str) -> Text {
  tab.click("Levels")
  tab.click("Share {name}")
  tab.click("Copy link")
  link = tab.copied() else panic("nothing was copied")
  expect tab.value("Link") == link and tab.is_visible("Copied.")
  tab.press("escape")
  tab.click("Close")
  link
}

pub fn build(tab: BrowserTab) {
  tab.click("Levels")
  tab.click("Build a level")
}

pub fn press_discard(tab: BrowserTab, answer: Str = "Discard") {
  tab.click("Discard")
  tab.click(css(".confirm button", text: answer))
}

// After a win, the heading and the result each have this button.
pub fn go_back(tab: BrowserTab) {
  tab.click(css(".about button", text: "Back to the workshop"))
}

pub fn verdict(tab: BrowserTab) -> Text { tab.texts(css(".verdict")).join("") }

// Why the workshop refused the last change, or "" if it didn't.
pub fn complaint(tab: BrowserTab) -> Text { tab.texts(css(".note.refused")).join("") }

// Each piece of the draft with its place, as in "Parcel at 4, 2": hazards, landing, then parcels.
pub fn pieces(tab: BrowserTab) -> List<Text> {
  List.filled_by(tab.count(css(".handle")), i => {
    tab.name_of(css(".board > :nth-child({i + 1} of .handle)"))
  })
}

pub fn selection(tab: BrowserTab) -> Text { tab.texts(css("#selected")).join("") }

// Takes the piece that's selected to this place, by the arrow keys.
pub fn steer(tab: BrowserTab, x: Int, y: Int) {
  for _ in 0..30 {
    numbers = selection(tab).replace("−", "-").replace(",", "").words().list()
    [column, row] = numbers.filter_map(word => word.to_int()) else panic("nothing is selected")
    if (column, row) == (x, y) { return }
    tab.press(
      if row < y { "up" } else if row > y { "down" } else if column < x { "right" } else { "left" }
    )
  }

  panic("it didn't get there")
}

pub fn add_at(tab: BrowserTab, sort: Str, x: Int, y: Int) {
  tab.click("Add {sort}")
  steer(tab, x, y)
}

// Makes First Stretch into the Detour draft.
pub fn build_detour(tab: BrowserTab) {
  build(tab)
  add_at(tab, "parcel", -1, 3)
}

pub fn save_as(tab: BrowserTab, name: Str) {
  tab.type("Name", name)
  tab.click("Save")
}

// The question that's waiting for an answer, or "" if there's none.
pub fn question(tab: BrowserTab) -> Text { tab.texts(css(".confirm h2")).join("") }

// The workshop's name, sky, water and wire.
pub fn settings(tab: BrowserTab) -> List<Text> {
  ["Name", "Sky", "Water", "Wire"].map(field => tab.value(field))
}

pub fn tab_to(tab: BrowserTab, target: Str) {
  for _ in 0..60 {
    if tab.is_focused(role(:button, target)) { return }
    tab.press("tab")
  }

  panic("Tab doesn't get there")
}
