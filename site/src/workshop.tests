// Page tests of the workshop's panel: its verdict, its menus, and a level built from start to
// finish.
import test_tabs { BrowserTab, css, wait }
import ./testing/helpers {
  add_at, build, complaint, heading, open_level, open_muted, pieces, play, save_as, selection,
  status, steer, tab_to, tally, verdict,
}

with test_tabs

test "a level that's built plays like any other, and leaves the one that it was copied from" {
  tab = open_muted()
  build(tab)
  expect verdict(tab) == "Par 4"
  add_at(tab, "parcel", -1, 3)
  expect verdict(tab) == "Par 7"
  expect pieces(tab) == ["Mast at 5, −1", "Landing at 8, 0", "Parcel at 4, 2", "Parcel at −1, 3"]
  save_as(tab, "Detour")
  expect heading(tab) == "Detour" and tally(tab) == ["0", "7", "0 of 2"]

  tab.click("Watch")
  expect tab.texts(css(".steps li")) == ["Straight", "Up", "Up"] + List.filled(4, Text("Straight"))
  wait(8s)
  expect tally(tab) == ["7", "7", "2 of 2"]
  tab.click("Back to my attempt")
  play(tab, "v")
  expect status(tab) == "There's no way across from here. Undo to back out."
  tab.click("Undo")
  play(tab, "-^^----")
  expect status(tab) == "Across in 7 moves. It can't be done in fewer!"
  expect tab.count(css(".result .earned")) == 3

  tab.click("See all levels")
  expect tab.texts(css(".total, #score-0 small, .own small"))
    == ["0 of 45 stars", "Par 4", "Par 7, best 7"]
  tab.click("First Stretch")
  expect tally(tab) == ["0", "4", "0 of 1"]
}

fn expect_undone(tab: BrowserTab) {
  expect tab.is_disabled("Save")
  tab.click("Undo")
  expect verdict(tab) == "Par 4" and tab.count(css(".barred, .contact")) == 0
  expect tab.is_enabled("Save") and tab.is_disabled("Undo")
}

test "a draft that can't be won says why, marks where, and can't be saved" {
  tab = open_muted()
  build(tab)
  add_at(tab, "parcel", 2, 2)
  expect verdict(tab) == "The tip can never get there."
  expect tab.attribute(css(".barred"), "transform") == "translate(100.0,-173.2)"
  expect_undone(tab)

  add_at(tab, "parcel", 6, 0)
  expect verdict(tab) == "There's no way across." and tab.count(css(".barred")) == 0
  expect_undone(tab)

  tab.press_in("Mast at 5, −1", "up")
  expect verdict(tab) == "The tip can never get there."
  expect tab.attribute(css(".barred"), "transform") == "translate(400.0,0.0)"
  expect_undone(tab)

  steer(tab, 1, 1)
  expect verdict(tab) == "The span starts touching something."
  expect tab.attribute(css(".contact"), "transform") == "translate(50.0,-86.6)"
  expect_undone(tab)
}

test "every parcel that's out of reach is marked, along with the landing" {
  tab = open_muted()
  build(tab)
  add_at(tab, "parcel", 2, 2)
  add_at(tab, "parcel", -3, -1)
  tab.press_in("Mast at 5, −1", "up")
  expect tab.count(css(".barred")) == 3
  for place in ["2, 2", "−3, −1", "8, 0"] {
    expect tab.count(css(".barred[aria-label='Out of reach at {place}']")) == 1
  }
}

test "a level can be built and saved by keyboard alone" {
  set_time_limit(120s)
  tab = open_muted()
  open_level(tab, "Last Post")
  for control in ["Levels", "Build a level", "Add parcel"] {
    tab_to(tab, control)
    tab.press("enter")
  }

  expect complaint(tab) == "A level has 1 to 4 parcels." and verdict(tab) == "Par 19"
  tab_to(tab, "Mast at 10, 1")
  tab.press("delete")
  tab.press("delete")
  for control in ["Lantern at 9, 3", "Remove"] {
    tab_to(tab, control)
    tab.press("enter")
  }

  expect verdict(tab) == "Par 15" and tab.count(css(".hazard")) == 0 and pieces(tab).size == 5
  tab_to(tab, "Add airship")
  tab.press("enter")
  tab.press("right")
  expect tab.is_focused("Airship at 6, 3")
  tab.press("control+z")
  tab_to(tab, "Save")
  tab.press("enter")
  expect tally(tab) == ["0", "15", "0 of 4"]
}

test "the menus and the arrow keys go right up to the limits, and no further" {
  tab = open_muted()
  build(tab)
  expect tab.texts(css(".setting label:nth-child(1) option"))
    == ["Row −2", "Row −3", "Row −4", "Row −5", "Row −6"]
  expect tab.texts(css(".setting label:nth-child(2) option"))
    == ["Row 7", "Row 6", "Row 5", "Row 4"]

  tab.press_in("Landing at 8, 0", "enter")
  for _ in 0..3 { tab.press("right") }
  expect selection(tab) == "Landing at 14, 0" and complaint(tab) == ""
  tab.press("right")
  expect selection(tab) == "Landing at 14, 0"
  expect complaint(tab) == "The landing has to be at column 4 to 14."

  tab.press_in("Mast at 5, −1", "enter")
  for _ in 0..5 { tab.press("left") }
  expect selection(tab) == "Mast at 0, −1" and complaint(tab) == ""
  tab.press("left")
  expect selection(tab) == "Mast at 0, −1"
  expect complaint(tab) == "Nothing can be left of column −5, and no mast or rock left of column 0."
}
