// Page tests of building with a mouse or a finger. They run in Chromium.
import test_tabs { css }
import ./testing/devices { Hand, expect_on_screen, open_each_device }
import ./testing/helpers { build, complaint, open_level, pieces, selection, verdict }

with test_tabs

// A finger on a small phone, or a mouse in a wide window.
fn open_workshop(level: Str) -> Hand {
  hand = open_each_device()
  if hand.is_finger { hand.tab.resize(360, 640) } else { hand.tab.resize(1280, 720) }
  open_level(hand.tab, level)
  build(hand.tab)
  hand
}

test "a new thing goes where the picture is pressed, even on another, as one change" {
  set_time_limit(120s)
  hand = open_workshop("First Stretch")
  tab = hand.tab
  tab.click("Add parcel")
  hand.tap(4, 2)
  expect complaint(tab) == "Each parcel, and the landing, needs a point of its own."
  hand.tap(-1, 3)
  expect verdict(tab) == "Par 7" and complaint(tab) == ""
  tab.click("Add airship")
  hand.tap(4, 2)
  expect pieces(tab)
    == ["Mast at 5, −1", "Airship at 4, 2", "Landing at 8, 0", "Parcel at 4, 2", "Parcel at −1, 3"]

  hand.tap(-4, 1)
  expect selection(tab) == "Nothing picked"
  hand.tap(5, -2)
  tab.click("Remove")
  expect pieces(tab)[..2] == ["Airship at 4, 2", "Landing at 8, 0"]
  for _ in 0..3 { tab.click("Undo") }
  expect verdict(tab) == "Par 4" and tab.is_disabled("Undo")
}

test "the Delete key removes a new thing that was placed over another" {
  set_time_limit(120s)
  hand = open_workshop("Last Post")
  tab = hand.tab
  before = pieces(tab)
  tab.click("Add rock")
  hand.tap(10, -2)
  expect selection(tab) == "Rock at 10, −2"
  tab.press("delete")
  expect pieces(tab) == before and before.has("Mast at 10, 1") and verdict(tab) == "Par 19"
  tab.click("Undo")
  expect pieces(tab).has("Rock at 10, −2")
}

test "the keys act on a new thing, and not on the parcel or the mast that it was placed over" {
  set_time_limit(120s)
  hand = open_workshop("First Stretch")
  tab = hand.tab
  tab.click("Add lantern")
  hand.tap(4, 3)
  tab.press("delete")
  expect pieces(tab) == ["Mast at 5, −1", "Landing at 8, 0", "Parcel at 4, 2"]
  expect complaint(tab) == ""
  tab.click("Add parcel")
  hand.tap(5, -1)
  tab.press("up")
  expect selection(tab) == "Parcel at 4, 0" and pieces(tab)[0] == "Mast at 5, −1"
}

test "each drag is one change, and one that's past a limit isn't made" {
  set_time_limit(120s)
  hand = open_workshop("First Stretch")
  tab = hand.tab

  // The mast is held a row below its top.
  hand.drag((5, -2), (1, 0))
  expect selection(tab) == "Mast at 1, 1" and verdict(tab) == "The span starts touching something."
  hand.drag((1, 0), (3, -2))
  hand.drag((8, 0), (14, 2))
  moved: List<Text> = ["Mast at 3, −1", "Landing at 14, 2", "Parcel at 4, 2"]
  expect pieces(tab) == moved

  hand.press(4, 2)
  hand.slide(5, 3)
  hand.slide(4, 4)
  expect tab.count(css("[aria-label='Not allowed at 4, 4']")) == 1
  hand.lift()
  expect pieces(tab) == moved and complaint(tab) == "Everything has to be below the wire."
  for _ in 0..2 { tab.click("Undo") }
  expect pieces(tab) == ["Mast at 1, 1", "Landing at 8, 0", "Parcel at 4, 2"]
}

test "a drag that's called off changes nothing" {
  set_time_limit(120s)
  hand = open_workshop("First Stretch")
  hand.press(4, 2)
  hand.slide(0, 2)
  if hand.is_finger {
    hand.tab.cancel_touch()
  } else {
    hand.tab.press("escape")
    hand.lift()
  }

  expect pieces(hand.tab)[2] == "Parcel at 4, 2" and hand.tab.is_disabled("Undo")
}

test "the workshop opens with the focus on the picture, so that Tab goes to its first thing" {
  set_time_limit(120s)
  tab = open_workshop("First Stretch").tab
  tab.press("tab")
  expect tab.is_focused("Mast at 5, −1")
}

test "clicking about at random never breaks the workshop" {
  set_time_limit(120s)
  open_workshop("Market Day").tab.run_random_steps(60)
}

test "the picture and the verdict are in view together while a parcel is being moved" {
  set_time_limit(120s)
  hand = open_workshop("Last Post")
  tab = hand.tab
  for (width, height) in [(360, 640), (844, 390), (820, 1100), (1280, 720)] {
    tab.resize(width, height)
    board = tab.bounding_box(css(".board"))
    hand.press(7, -3)
    hand.slide(4, -2)
    expect selection(tab) == "Parcel at 4, −2"
    expect not tab.overflows_horizontally(css("html, .fields, .actions"))
    expect tab.bounding_box(css(".board")).height >= 240.0
    expect_on_screen(tab, "main, .board, .verdict, .note, .movers, .actions", width, height)
    hand.lift()
    tab.click("Add parcel")
    expect tab.bounding_box(css(".board")) == board
    tab.click("Undo")
  }
}

test "a press on a thing that's partly scrolled away doesn't scroll it from under the pointer" {
  set_time_limit(120s)
  hand = open_workshop("Last Post")
  tab = hand.tab
  tab.set_reduced_motion(true)
  tab.resize(320, 180)
  tab.scroll_by(css(".note"), 0.0, tab.bounding_box(css(".board")).y + 100.0)
  (page, mast) = (tab.bounding_box(css("main")), tab.bounding_box("Mast at 10, 1"))
  expect mast.y < 0.0

  // A step on the picture itself would first scroll it all into view.
  hand.press_on(css("main"), Spot { x: mast.x + mast.width / 2.0, y: 20.0 - page.y })
  expect selection(tab) == "Mast at 10, 1" and tab.bounding_box(css("main")) == page
}

test "a key in the middle of a drag acts on the thing that's held" {
  set_time_limit(120s)
  hand = open_workshop("First Stretch")
  hand.tab.click("Add lantern")
  hand.tap(7, 3)
  hand.press(5, -2)
  hand.tab.press("delete")
  hand.lift()
  expect pieces(hand.tab) == ["Lantern at 7, 3", "Landing at 8, 0", "Parcel at 4, 2"]
}
