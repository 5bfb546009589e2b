// Page tests of a change that's past a limit, and of a blank name.
import test_tabs
import ./testing/helpers {
  add_at, build, complaint, open_level, open_muted, pieces, selection, settings, verdict,
}

with test_tabs

test "a change that's past a limit isn't made, and the page says why" {
  tab = open_muted()
  open_level(tab, "Last Post")
  build(tab)
  tab.click("Add a hinge")
  expect complaint(tab) == "A span has 3 to 7 hinges."
  tab.type("Wire", "Row 5")
  expect complaint(tab) == "Everything has to be below the wire."
  tab.type("Water", "Row −3")
  expect complaint(tab) == "Everything has to be above the water."
  tab.paste("Name", "a".repeat(31))
  expect complaint(tab) == "A name can't be longer than 30 characters."
  expect settings(tab) == ["Last Post", "night", "-6", "7"]
  expect verdict(tab) == "Par 19" and tab.is_disabled("Undo")
  tab.type("Name", "a".repeat(30))
  expect complaint(tab) == ""
  tab.type("Name", "b".repeat(31))
  expect tab.value("Name") == "b".repeat(30) and complaint(tab) != ""
}

test "a step or a removal that's past a limit isn't made, and the page says why" {
  tab = open_muted()
  build(tab)
  add_at(tab, "parcel", 6, 0)
  add_at(tab, "rock", 0, -2)
  before = pieces(tab)
  (piece, key, reason) = each(
    ("Parcel at 6, 0", "right", "Each parcel, and the landing, needs a point of its own."),
    ("Rock at 0, −2", "down", "Everything has to be above the water."),
    ("Landing at 8, 0", "delete", "A level needs its landing."),
  )
  tab.press_in(piece, key)
  expect complaint(tab) == reason and pieces(tab) == before and selection(tab) == piece
}

test "a blank name can be typed over or undone, but not saved" {
  tab = open_muted()
  build(tab)
  tab.type("Sky", "Night")
  tab.type("Name", each("", "  "))
  expect complaint(tab) == "A level needs a name." and tab.is_disabled("Save")
  if each(true, false) { tab.click("Undo") } else { tab.type("Name", "First Stretch") }
  expect settings(tab)[..2] == ["First Stretch", "night"] and complaint(tab) == ""
  expect tab.is_enabled("Save")
}

test "leaving with the name blank keeps the last name that wasn't" {
  tab = open_muted()
  build(tab)
  tab.type("Name", "Hello")
  for _ in 0..5 { tab.press("backspace") }
  expect tab.value("Name") == ""
  tab.click("Leave")
  build(tab)
  expect tab.value("Name") == "H" and tab.is_enabled("Save")
}
