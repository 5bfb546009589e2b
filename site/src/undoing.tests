// Page tests of what makes one step for the workshop's Undo.
import test_tabs
import ./testing/helpers { build, drawn_span, open_muted, pieces, selection, settings, verdict }

with test_tabs

test "the hinges, the water, the wire, the sky and the name can be changed, and undone in turn" {
  tab = open_muted()
  build(tab)
  var earlier = List<(List<Text>, Text, Text)>()
  for step in 0..7 {
    earlier.push((settings(tab), drawn_span(tab), verdict(tab)))
    match step {
      0 => tab.click("Hinge 1: Up")
      1 => tab.click("Add a hinge")
      2 => tab.type("Water", "Row −6")
      3 => tab.type("Wire", "Row 7")
      4 => for name in ["A", "Ab", "Abc"] { tab.type("Name", name) }
      5 => tab.type("Sky", "Sunset")
      else => tab.click("Remove a hinge")
    }
  }

  expect settings(tab) == ["Abc", "sunset", "-6", "7"]
  expect drawn_span(tab) == "0.0,0.0 100.0,0.0 150.0,-86.6 250.0,-86.6 300.0,0.0"
  while earlier.pop() is some(before) {
    tab.click("Undo")
    expect (settings(tab), drawn_span(tab), verdict(tab)) == before
  }

  expect tab.is_disabled("Undo")
}

test "Escape ends a run of arrow presses, so that the next is another step for Undo" {
  tab = open_muted()
  build(tab)
  tab.press_in("Mast at 5, −1", "enter")
  for key in ["left", "left", "escape"] { tab.press(key) }
  expect selection(tab) == "Nothing picked"
  tab.press_in("Mast at 3, −1", "enter")
  tab.press("left")
  expect pieces(tab)[0] == "Mast at 2, −1"
  tab.click("Undo")
  expect pieces(tab)[0] == "Mast at 3, −1"
  tab.click("Undo")
  expect pieces(tab)[0] == "Mast at 5, −1" and verdict(tab) == "Par 4" and tab.is_disabled("Undo")
}
