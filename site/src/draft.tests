// Page tests of starting, keeping, saving and discarding a draft.
import test_tabs { css }
import ./testing/helpers {
  add_at, build, drawn_span, heading, open_level, open_link, open_muted, pieces, play,
  press_discard, settings, tally, verdict, your_levels,
}
import ./testing/samples { detour }

with test_tabs

test "a draft is a copy of the open level as it starts, and saving it leaves that level alone" {
  tab = open_muted()
  open_level(tab, "Tall Ship")
  start = drawn_span(tab)
  play(tab, "--")
  build(tab)
  expect verdict(tab) == "Par 13" and drawn_span(tab) == start and tab.is_disabled("Undo")
  expect settings(tab) == ["Tall Ship", "sunset", "-5", "6"]
  tab.type("Name", "Mine")
  tab.type("Sky", "Night")
  tab.click("Save")
  expect heading(tab) == "Mine" and tally(tab) == ["0", "13", "0 of 3"]
  expect tab.count(css(".stage.night")) == 1 and your_levels(tab) == ["Mine | Par 13"]

  open_level(tab, "Tall Ship")
  expect tally(tab)[0] == "2" and tab.count(css(".stage.sunset")) == 1
  build(tab)
  expect tab.value("Name") == "Tall Ship" and tab.is_disabled("Undo")
}

test "Build a level returns to the draft until it's discarded, whatever is opened meanwhile" {
  tab = open_muted()
  build(tab)
  tab.type("Name", "Half done")
  match each(0..3) {
    0 => tab.click("Leave")
    1 => tab.reload()
    else => open_link(tab, detour())
  }

  open_level(tab, "Humpback")
  build(tab)
  press_discard(tab, answer: "Cancel")
  expect tab.value("Name") == "Half done" and verdict(tab) == "Par 4"
  press_discard(tab)
  expect heading(tab) == "Humpback"
  tab.reload()
  build(tab)
  expect tab.value("Name") == "Humpback" and verdict(tab) == "Par 8"
}

test "two tabs share the draft, and neither's Undo takes back the other's work" {
  (first, second) = (open_muted(), open_muted())
  build(first)
  first.type("Name", "Ours")
  build(second)
  second.type("Sky", "Night")
  expect settings(first)[..2] == ["Ours", "night"] and first.is_disabled("Undo")
  first.click("Save")
  expect heading(second) == "First Stretch" and your_levels(second) == ["Ours | Par 4"]
  build(first)
  expect second.count(css(".board")) == 0
}

test "if the browser can't keep a level, a reload still finds its draft" {
  tab = open_muted()
  build(tab)
  tab.type("Name", "Precious")
  tab.set_storage_full(true)
  tab.click("Save")
  expect heading(tab) == "Precious"
  tab.set_storage_full(false)
  tab.reload()
  open_level(tab, "Humpback")
  build(tab)
  expect tab.value("Name") == "Precious"
}

test "a draft that can't be read gives way to a new one" {
  tab = open_muted()
  past_the_limits = json.encode(SavedDraft { design: detour() }).replace("-3", "-9")
  tab.store(:local, "draft", each(Text("oops"), past_the_limits))
  build(tab)
  expect tab.value("Name") == "First Stretch" and verdict(tab) == "Par 4"
}

test "a draft survives a reload, and a parcel under the tip is hooked only by a move" {
  tab = open_muted()
  build(tab)
  add_at(tab, "parcel", 3, 3)
  expect verdict(tab) == "Par 4"
  tab.reload()
  build(tab)
  expect pieces(tab)[2..] == ["Parcel at 4, 2", "Parcel at 3, 3"]
  tab.click("Save")
  expect tally(tab)[2] == "0 of 2"
  tab.click("Parcel 2")
  expect tab.is_visible("The span starts in this shape, but only a move hooks it.")
  play(tab, "-")
  expect tally(tab)[2] == "1 of 2"
}
