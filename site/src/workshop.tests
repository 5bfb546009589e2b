// Page tests of building a level, and playing what was built.
import test_tabs { BrowserTab, css, role, wait }
import ./testing/helpers {
  add_at, build, complaint, heading, open_level, open_muted, pieces, play, save_as, selection,
  status, steer, tally, verdict,
}

with test_tabs

test "a level that's built plays like any other, and leaves the one that it was copied from" {
  tab = open_muted()
  build(tab)
  expect verdict(tab) == "Par 4"
  add_at(tab, "parcel", -1, 3)
  expect verdict(tab) == "Par 7"
  expect pieces(tab) == ["Mast at 5, −1", "Landing at 8, 0", "Parcel at 4, 2", "Parcel at −1, 3"]
  save_as(tab, "Detour")
  expect heading(tab) == "Detour" and tally(tab) == ["0", "7", "0 of 2"]

  tab.click("Watch")
  expect tab.texts(css(".steps li")) == ["Straight", "Up", "Up"] + List.filled(4, Text("Straight"))
  wait(8s)
  expect tally(tab) == ["7", "7", "2 of 2"]
  tab.click("Back to my attempt")
  play(tab, "v")
  expect status(tab) == "There's no way across from here. Undo to back out."
  tab.click("Undo")
  play(tab, "-^^----")
  expect status(tab) == "Across in 7 moves. It can't be done in fewer!"
  expect tab.count(css(".result .earned")) == 3

  tab.click("See all levels")
  expect tab.texts(css(".total, #score-0 small, .own small"))
    == ["0 of 45 stars", "Par 4", "Par 7, best 7"]
  tab.click("First Stretch")
  expect tally(tab) == ["0", "4", "0 of 1"]
}

fn expect_undone(tab: BrowserTab) {
  expect tab.is_disabled("Save")
  tab.click("Undo")
  expect verdict(tab) == "Par 4" and tab.count(css(".barred, .contact")) == 0
  expect tab.is_enabled("Save") and tab.is_disabled("Undo")
}

test "a draft that can't be won says why, marks where, and can't be saved" {
  tab = open_muted()
  build(tab)
  add_at(tab, "parcel", 2, 2)
  expect verdict(tab) == "The tip can never get there."
  expect tab.attribute(css(".barred"), "transform") == "translate(100.0,-173.2)"
  expect_undone(tab)

  add_at(tab, "parcel", 6, 0)
  expect verdict(tab) == "There's no way across." and tab.count(css(".barred")) == 0
  expect_undone(tab)

  tab.press_in("Mast at 5, −1", "up")
  expect verdict(tab) == "The tip can never get there."
  expect tab.attribute(css(".barred"), "transform") == "translate(400.0,0.0)"
  expect_undone(tab)

  steer(tab, 1, 1)
  expect verdict(tab) == "The span starts touching something."
  expect tab.attribute(css(".contact"), "transform") == "translate(50.0,-86.6)"
  expect_undone(tab)
}

test "a new lantern appears clear of the span, and can still be moved onto it" {
  tab = open_muted()
  build(tab)
  tab.click("Add lantern")
  expect verdict(tab) != "The span starts touching something."
  steer(tab, 3, 3)
  expect verdict(tab) == "The span starts touching something." and complaint(tab) == ""
}

test "every parcel that's out of reach is marked, along with the landing" {
  tab = open_muted()
  build(tab)
  add_at(tab, "parcel", 2, 2)
  add_at(tab, "parcel", -3, -1)
  tab.press_in("Mast at 5, −1", "up")
  expect tab.count(css(".barred")) == 3
  for place in ["2, 2", "−3, −1", "8, 0"] {
    expect tab.count(css(".barred[aria-label='Out of reach at {place}']")) == 1
  }
}

test "a draft survives a reload, and a parcel under the tip is hooked only by a move" {
  tab = open_muted()
  build(tab)
  add_at(tab, "parcel", 3, 3)
  expect verdict(tab) == "Par 4"
  tab.reload()
  build(tab)
  expect pieces(tab)[2..] == ["Parcel at 4, 2", "Parcel at 3, 3"]
  tab.click("Save")
  expect tally(tab)[2] == "0 of 2"
  tab.click("Parcel 2")
  expect tab.is_visible("The span starts in this shape, but only a move hooks it.")
  play(tab, "-")
  expect tally(tab)[2] == "1 of 2"
}

fn tab_to(tab: BrowserTab, target: Str) {
  for _ in 0..60 {
    if tab.is_focused(role(:button, target)) { return }
    tab.press("tab")
  }

  panic("Tab doesn't get there")
}

test "a level can be built and saved by keyboard alone" {
  set_time_limit(120s)
  tab = open_muted()
  open_level(tab, "Last Post")
  for control in ["Levels", "Build a level", "Add parcel"] {
    tab_to(tab, control)
    tab.press("enter")
  }

  expect complaint(tab) == "A level has 1 to 4 parcels." and verdict(tab) == "Par 19"
  tab_to(tab, "Mast at 10, 1")
  tab.press("delete")
  tab.press("delete")
  for control in ["Lantern at 9, 3", "Remove"] {
    tab_to(tab, control)
    tab.press("enter")
  }

  expect verdict(tab) == "Par 15" and tab.count(css(".hazard")) == 0 and pieces(tab).size == 5
  tab_to(tab, "Add airship")
  tab.press("enter")
  tab.press("right")
  expect tab.is_focused("Airship at 6, 3")
  tab.press("control+z")
  tab_to(tab, "Save")
  tab.press("enter")
  expect tally(tab) == ["0", "15", "0 of 4"]
}

test "a step or a removal that's past a limit isn't made, and the page says why" {
  tab = open_muted()
  build(tab)
  add_at(tab, "parcel", 6, 0)
  add_at(tab, "rock", 0, -2)
  before = pieces(tab)
  (piece, key, reason) = each(
    ("Parcel at 6, 0", "right", "Each parcel, and the landing, needs a point of its own."),
    ("Rock at 0, −2", "down", "Everything has to be above the water."),
    ("Landing at 8, 0", "delete", "A level needs its landing."),
  )
  tab.press_in(piece, key)
  expect complaint(tab) == reason and pieces(tab) == before and selection(tab) == piece
}

test "Undo brings back a thing that was removed, and the arrow buttons move what's picked" {
  tab = open_muted()
  build(tab)
  add_at(tab, "lantern", 7, 3)
  tab.press_in("Mast at 5, −1", "backspace")
  expect pieces(tab)[0] == "Lantern at 7, 3" and tab.is_disabled("Move up")
  tab.press_in("Lantern at 7, 3", "enter")
  tab.click("Undo")
  expect pieces(tab)[..2] == ["Mast at 5, −1", "Lantern at 7, 3"] and tab.is_disabled("Remove")
  tab.press_in("Landing at 8, 0", "enter")
  for button in ["Move right", "Move up", "Move left"] { tab.click(button) }
  expect selection(tab) == "Landing at 9, 1"
}

test "the menus and the arrow keys go right up to the limits, and no further" {
  tab = open_muted()
  build(tab)
  expect tab.texts(css(".setting label:nth-child(1) option"))
    == ["Row −2", "Row −3", "Row −4", "Row −5", "Row −6"]
  expect tab.texts(css(".setting label:nth-child(2) option"))
    == ["Row 7", "Row 6", "Row 5", "Row 4"]

  tab.press_in("Landing at 8, 0", "enter")
  for _ in 0..3 { tab.press("right") }
  expect selection(tab) == "Landing at 14, 0" and complaint(tab) == ""
  tab.press("right")
  expect selection(tab) == "Landing at 14, 0"
  expect complaint(tab) == "The landing has to be at column 4 to 14."

  tab.press_in("Mast at 5, −1", "enter")
  for _ in 0..5 { tab.press("left") }
  expect selection(tab) == "Mast at 0, −1" and complaint(tab) == ""
  tab.press("left")
  expect selection(tab) == "Mast at 0, −1"
  expect complaint(tab) == "Nothing can be left of column −5, and no mast or rock left of column 0."
}

test "Escape ends a run of arrow presses, so that the next is another step for Undo" {
  tab = open_muted()
  build(tab)
  tab.press_in("Mast at 5, −1", "enter")
  for key in ["left", "left", "escape"] { tab.press(key) }
  expect selection(tab) == "Nothing picked"
  tab.press_in("Mast at 3, −1", "enter")
  tab.press("left")
  expect pieces(tab)[0] == "Mast at 2, −1"
  tab.click("Undo")
  expect pieces(tab)[0] == "Mast at 3, −1"
  tab.click("Undo")
  expect pieces(tab)[0] == "Mast at 5, −1" and verdict(tab) == "Par 4" and tab.is_disabled("Undo")
}

test "a thing that's refused leaves the pick, and isn't a step for Undo" {
  set_time_limit(120s)
  tab = open_muted()
  build(tab)
  for _ in 0..5 { tab.click("Add rock") }
  tab_to(tab, "Parcel at 4, 2")
  tab.press("enter")
  before = pieces(tab)
  tab.click("Add lantern")
  expect complaint(tab) == "A level has at most six masts, rocks, lanterns and airships in all."
  expect pieces(tab) == before and selection(tab) == "Parcel at 4, 2"
  tab.click("Undo")
  expect pieces(tab).count(piece => piece.starts_with("Rock")) == 4
  expect complaint(tab) == "" and selection(tab) == "Nothing picked"
}
