// Page tests of different screens, and of unplanned use.
import test_tabs { css }
import ./helpers { open_level, open_muted, play, tally }

with test_tabs

test "the picture and the feed buttons fit on the screen together" {
  set_time_limit(120s)
  tab = open_muted()
  open_level(tab, "Last Post")
  tab.click("Parcel 4")
  for (width, height) in [(360, 640), (390, 780), (844, 390), (820, 1100), (1280, 720)] {
    tab.resize(width, height)
    expect not tab.overflows_horizontally(css("html"))
    for part in [css(".stage"), css(".feeds")] {
      box = tab.bounding_box(part)
      expect box.y >= 0.0 and box.y + box.height <= F64(height)
    }
  }
}

test "a dead end's message doesn't move the buttons" {
  set_time_limit(120s)
  tab = open_muted()
  open_level(tab, "Tail Chaser")
  (width, height) = each((360, 640), (844, 390), (1280, 720))
  tab.resize(width, height)
  before = tab.bounding_box(css(".feeds"))
  play(tab, "---")
  expect tab.count(css(".dead-end")) == 1 and tab.bounding_box(css(".feeds")) == before
  tab.press("h")
  expect tab.count(css(".dead-end")) == 1 and tab.bounding_box(css(".feeds")) == before
}

test "the keys still work once the button with the focus is disabled or gone" {
  set_time_limit(120s)
  tab = open_muted()

  // This moves the test to Chromium, where a disabled button really does lose the focus.
  _ = tab.bounding_box("Undo")
  play(tab, "-")
  tab.click("Undo")
  tab.press("right")
  expect tally(tab)[0] == "1"
  tab.click("Parcel 1")
  tab.press("right")
  tab.press("right")
  expect tally(tab)[0] == "3"
}

test "a key that's held down feeds only one bend" {
  tab = open_muted()
  tab.key_down("right")
  tab.key_repeat("right")
  tab.key_up("right")
  expect tally(tab)[0] == "1"
}

test "clicking about at random never breaks the page" {
  set_time_limit(120s)
  tab = open_muted()
  tab.run_random_steps(80)
}
