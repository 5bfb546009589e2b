// Page tests of the list of levels.
import test_tabs
import ./testing/helpers { open_muted, play, tally }

with test_tabs

test "picking the level that's being played keeps the attempt, and keys in the list feed nothing" {
  tab = open_muted()
  play(tab, "-")
  tab.click("Levels")
  tab.press("right")
  tab.click("First Stretch")
  expect tally(tab)[0] == "1"
}
