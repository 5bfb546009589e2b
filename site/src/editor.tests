// Page tests of adding, moving and removing things.
import test_tabs
import ./testing/helpers {
  add_at, build, complaint, open_muted, pieces, selection, steer, tab_to, verdict,
}

with test_tabs

test "a new lantern appears clear of the span, and can still be moved onto it" {
  tab = open_muted()
  build(tab)
  tab.click("Add lantern")
  expect verdict(tab) != "The span starts touching something."
  steer(tab, 3, 3)
  expect verdict(tab) == "The span starts touching something." and complaint(tab) == ""
}

test "Undo brings back a thing that was removed, and the arrow buttons move what's picked" {
  tab = open_muted()
  build(tab)
  add_at(tab, "lantern", 7, 3)
  tab.press_in("Mast at 5, −1", "backspace")
  expect pieces(tab)[0] == "Lantern at 7, 3" and tab.is_disabled("Move up")
  tab.press_in("Lantern at 7, 3", "enter")
  tab.click("Undo")
  expect pieces(tab)[..2] == ["Mast at 5, −1", "Lantern at 7, 3"] and tab.is_disabled("Remove")
  tab.press_in("Landing at 8, 0", "enter")
  for button in ["Move right", "Move up", "Move left"] { tab.click(button) }
  expect selection(tab) == "Landing at 9, 1"
}

test "a thing that's refused leaves the pick, and isn't a step for Undo" {
  set_time_limit(120s)
  tab = open_muted()
  build(tab)
  for _ in 0..5 { tab.click("Add rock") }
  tab_to(tab, "Parcel at 4, 2")
  tab.press("enter")
  before = pieces(tab)
  tab.click("Add lantern")
  expect complaint(tab) == "A level has at most six masts, rocks, lanterns and airships in all."
  expect pieces(tab) == before and selection(tab) == "Parcel at 4, 2"
  tab.click("Undo")
  expect pieces(tab).count(piece => piece.starts_with("Rock")) == 4
  expect complaint(tab) == "" and selection(tab) == "Nothing picked"
}
