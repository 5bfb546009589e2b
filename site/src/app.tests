// Page tests of how the page fits different screens, and of unplanned use.
import test_tabs { BrowserTab, css, wait }
import ./attempt { Attempt }
import ./design { Proposal, design_of }
import ./levels { levels }
import ./playable { built_in }
import ./shapes { Prospect }
import ./span { Bend }
import ./testing/devices { expect_on_screen, open_each_device }
import ./testing/helpers {
  build, go_back, link_to, open_level, open_muted, play, tally, your_levels,
}

with test_tabs

test "the picture and the feed buttons fit on the screen together" {
  set_time_limit(120s)
  tab = open_muted()
  open_level(tab, "Last Post")
  tab.click("Parcel 4")
  for (width, height) in [(360, 640), (390, 780), (844, 390), (820, 1100), (1280, 720)] {
    tab.resize(width, height)
    expect not tab.overflows_horizontally(css("html"))
    expect_on_screen(tab, ".stage, .feeds", width, height)
  }
}

// The fewest moves after which the landing's first shape has each prospect, of those that it can.
fn walks_to_each_prospect(level_index: Int) -> Map<Prospect, List<Bend>> {
  var start = Attempt(built_in[level_index])
  start.pick(levels[level_index].landing)
  var walks = Map<Prospect, List<Bend>>(), seen = Set<List<Bend>>(), queue = Deque<Attempt>()
  queue.push_back(start)
  while queue.pop_front() is some(attempt) {
    if attempt.game.is_won() or seen.has(attempt.game.span.bends) { continue }
    seen.add(attempt.game.span.bends)
    recipe = attempt.recipe() else panic("the landing has no sketch")
    if not walks.has(recipe.prospect) { walks[recipe.prospect] = attempt.game.moves }
    for bend in Bend.all {
      var next = copy attempt
      if next.feed(bend) == :moved { queue.push_back(next) }
    }
  }

  walks
}

fn expect_sketch_in_view(tab: BrowserTab) {
  // The page is no taller than the screen, so no step can have scrolled it.
  expect tab.bounding_box(css("main")).height <= 640.0
  expect not tab.overflows_horizontally(css("html, .instruction"))
  expect tab.bounding_box(css(".stage")).height >= 210.0
  expect_on_screen(tab, ".stage, .feed, .steps li, .instruction", 360, 640)
}

test "at 360 by 640, a sketch is in view with the picture and the feed buttons, on every level" {
  set_time_limit(5m)
  tab = open_each_device().tab
  tab.click("Mute")
  tab.resize(360, 640)
  tab.set_reduced_motion(true)
  var instructions = Set<Text>()
  for index, level in levels {
    open_level(tab, level.name)
    feeds = tab.bounding_box(css(".feeds"))
    tab.click("The landing")
    if level.name == "Smugglers' Rock" {
      expect tab.texts(css(".steps li")) == List.filled(5, Text("Straight"))
      expect tab.is_visible("It's blocked from here. Feed something else first.")
    }

    for _, walk in walks_to_each_prospect(index) {
      tab.press("r")
      for bend in walk { tab.click(bend.label) }
      expect_sketch_in_view(tab)
      expect tab.bounding_box(css(".feeds")) == feeds
      instructions.add(tab.texts(css(".instruction")).join(""))
    }
  }

  expect instructions.has("This shape can't be made from here. Try another, or Undo.")
}

test "at 360 by 640, the widest name leaves room for a sketch and the Levels button" {
  set_time_limit(120s)
  name = "W".repeat(30)
  tab = open_each_device(address: link_to(Proposal { ..design_of(levels[14]), name })).tab
  tab.resize(360, 640)
  tab.click("The landing")
  expect_sketch_in_view(tab)
  expect not tab.bounding_box(css("h2")).overlaps(tab.bounding_box("Levels"))
  tab.click("Levels")
  tab.click("Delete {name}")
  expect not tab.overflows_horizontally(css("dialog"))
}

test "a try, and the buttons to and from it, fit on the screen with any name" {
  set_time_limit(120s)
  tab = open_each_device().tab
  open_level(tab, "Last Post")
  build(tab)
  tab.type("Name", each(Text("Last Post"), "W".repeat(30)))
  for (width, height) in [(360, 640), (844, 390), (1280, 720)] {
    tab.resize(width, height)
    expect not tab.overflows_horizontally(css(".actions button"))
    expect_on_screen(tab, ".actions button", width, height)
    tab.click("Try it")
    expect_on_screen(tab, ".stage, .feed, .about button", width, height)
    expect not tab.bounding_box(css("h2")).overlaps(tab.bounding_box("Back to the workshop"))
    if width == 360 {
      tab.click("The landing")
      expect_sketch_in_view(tab)
    }

    go_back(tab)
  }
}

test "a dead end's message doesn't move the buttons" {
  set_time_limit(120s)
  tab = open_muted()
  open_level(tab, "Tail Chaser")
  (width, height) = each((360, 640), (844, 390), (1280, 720))
  tab.resize(width, height)
  before = tab.bounding_box(css(".feeds"))
  play(tab, "---")
  expect tab.count(css(".dead-end")) == 1 and tab.bounding_box(css(".feeds")) == before
  tab.press("h")
  expect tab.count(css(".dead-end")) == 1 and tab.bounding_box(css(".feeds")) == before
}

test "clicking about at random never breaks the page" {
  set_time_limit(120s)
  tab = open_muted()
  tab.run_random_steps(80)
}

fn expect_picture(tab: BrowserTab) {
  box = tab.bounding_box(css(".stage, .board"))
  expect box.width >= 200.0 and box.height >= 150.0
  expect not tab.overflows_horizontally(css("html"))
}

test "a small window has a picture, and a level can be won, tried and saved in it" {
  set_time_limit(120s)
  tab = open_muted()
  (width, height) = each((360, 320), (412, 400), (480, 320), (320, 180))
  tab.resize(width, height)
  expect_picture(tab)
  play(tab, "----")
  expect tab.count(css(".result .earned")) == 3
  open_level(tab, "Last Post")
  expect_picture(tab)
  build(tab)
  expect_picture(tab)
  tab.click("Try it")
  expect_picture(tab)
  go_back(tab)
  tab.click("Save")
  expect your_levels(tab) == ["Last Post | Par 19"]
}

type Screen = sketch | win | recording | trying | workshop

fn open_screen(screen: Screen) -> BrowserTab {
  tab = open_each_device(address: link_to(Proposal {
    ..design_of(levels[14]),
    name: "W".repeat(30),
  })).tab

  tab.set_reduced_motion(true)
  tab.set_frame_rate(4)
  match screen {
    :sketch => tab.click("The landing")
    :win => for bend in levels[14].recording { tab.click(bend.label) }
    :recording => tab.click("Watch")
    :trying | :workshop => build(tab)
  }

  if screen == :trying { tab.click("Try it") }
  tab
}

// Sizes on both sides of each point where the layout changes, and some between.
const widths = [320, 360, 412, 480, 559, 560, 568, 640, 844, 1280]
const heights = [180, 240, 320, 360, 400, 480, 559, 641]

test "in any window, the picture is large enough, and each control can be scrolled to" {
  set_time_limit(10m)
  screen = Screen.all[each(0..5)]
  tab = open_screen(screen)
  for width in widths {
    for height in heights {
      tab.resize(width, height)
      expect_picture(tab)
      (page, picture) = (tab.bounding_box(css("main")), tab.bounding_box(css(".stage, .board")))
      expect picture.x >= 0.0 and picture.x + picture.width <= F64(width)
      for box in tab.bounding_boxes(css("button:not(.fields *), .fields, .message, .verdict")) {
        expect box.x >= 0.0 and box.x + box.width <= F64(width) and not box.overlaps(picture)
        expect box.y >= page.y and box.y + box.height <= page.y + page.height
      }

      if screen != :workshop { continue }
      fields = tab.bounding_box(css(".fields"))
      expect not tab.overflows_horizontally(
        css(".fields, .actions, .actions button, .adders button")
      )
      expect tab.bounding_boxes(css(".fields :is(button, select, input)"))
        .all(box => box.height <= fields.height)

      // A finger on the draft moves things, so it needs somewhere else to scroll by.
      expect picture.width < F64(width) or picture.height <= F64(height - 30)
    }
  }
}

test "every dialog can be used in the smallest window" {
  set_time_limit(120s)
  tab = open_screen(:sketch)
  tab.resize(320, 180)
  name = "W".repeat(30)
  for control in [
    "How to play", "Close", "Levels", "Share {name}", "Copy link", css(".share [aria-label=Close]"),
    "Delete {name}", css(".confirm button", text: "Delete"), "Build a level", "Discard",
    css(".confirm button", text: "Discard"),
  ] {
    tab.click(control)
    wait(1s)
    expect not tab.overflows_horizontally(css("html, dialog"))
  }

  expect tally(tab) == ["0", "4", "0 of 1"] and your_levels(tab).is_empty()
}
