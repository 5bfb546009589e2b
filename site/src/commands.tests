// Page tests of the keys.
import test_tabs { css, wait }
import ./testing/helpers { build, drawn_span, open_muted, play, tally }

with test_tabs

test "the arrow keys feed and undo" {
  tab = open_muted()
  for key in ["left", "down", "up", "right", "right", "left"] { tab.press(key) }
  wait(1s)
  expect tally(tab)[0] == "3"
  expect drawn_span(tab) == "0.0,0.0 100.0,0.0 150.0,-86.6 250.0,-86.6 300.0,-173.2"
}

test "the keys still work once the button with the focus is disabled or gone" {
  set_time_limit(120s)
  tab = open_muted()

  // This moves the test to Chromium, where a disabled button really does lose the focus.
  _ = tab.bounding_box("Undo")
  play(tab, "-")
  tab.click("Undo")
  tab.press("right")
  expect tally(tab)[0] == "1"
  tab.click("Parcel 1")
  tab.press("right")
  tab.press("right")
  expect tally(tab)[0] == "3"
}

test "a key that's held down feeds only one bend" {
  tab = open_muted()
  tab.key_down("right")
  tab.key_repeat("right")
  tab.key_up("right")
  expect tally(tab)[0] == "1"
}

test "in the workshop, no key plays the level that's behind it, and its recording stops" {
  tab = open_muted()
  play(tab, "-")
  tab.click("Watch")
  build(tab)
  for key in ["right", "right", "left", "r", "h", "w"] { tab.press(key) }
  wait(3s)
  tab.click("Leave")
  expect tally(tab)[0] == "1" and tab.count(css(".feeds")) == 1 and tab.count(css(".hinted")) == 0
}
