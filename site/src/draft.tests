// Page tests of starting, keeping, saving and discarding a draft.
import test_tabs { BrowserTab, css }
import ./testing/helpers {
  build, complaint, drawn_span, heading, open_level, open_link, open_muted, play, press_discard,
  tally, verdict, your_levels,
}
import ./testing/samples { detour }

with test_tabs

fn settings(tab: BrowserTab) -> List<Text> {
  ["Name", "Sky", "Water", "Wire"].map(field => tab.value(field))
}

test "a draft is a copy of the open level as it starts, and saving it leaves that level alone" {
  tab = open_muted()
  open_level(tab, "Tall Ship")
  start = drawn_span(tab)
  play(tab, "--")
  build(tab)
  expect verdict(tab) == "Par 13" and drawn_span(tab) == start and tab.is_disabled("Undo")
  expect settings(tab) == ["Tall Ship", "sunset", "-5", "6"]
  tab.type("Name", "Mine")
  tab.type("Sky", "Night")
  tab.click("Save")
  expect heading(tab) == "Mine" and tally(tab) == ["0", "13", "0 of 3"]
  expect tab.count(css(".stage.night")) == 1 and your_levels(tab) == ["Mine | Par 13"]

  open_level(tab, "Tall Ship")
  expect tally(tab)[0] == "2" and tab.count(css(".stage.sunset")) == 1
  build(tab)
  expect tab.value("Name") == "Tall Ship" and tab.is_disabled("Undo")
}

test "Build a level returns to the draft until it's discarded, whatever is opened meanwhile" {
  tab = open_muted()
  build(tab)
  tab.type("Name", "Half done")
  match each(0..3) {
    0 => tab.click("Leave")
    1 => tab.reload()
    else => open_link(tab, detour())
  }

  open_level(tab, "Humpback")
  build(tab)
  press_discard(tab, answer: "Cancel")
  expect tab.value("Name") == "Half done" and verdict(tab) == "Par 4"
  press_discard(tab)
  expect heading(tab) == "Humpback"
  tab.reload()
  build(tab)
  expect tab.value("Name") == "Humpback" and verdict(tab) == "Par 8"
}

test "the hinges, the water, the wire, the sky and the name can be changed, and undone in turn" {
  tab = open_muted()
  build(tab)
  var earlier = List<(List<Text>, Text, Text)>()
  for step in 0..7 {
    earlier.push((settings(tab), drawn_span(tab), verdict(tab)))
    match step {
      0 => tab.click("Hinge 1: Up")
      1 => tab.click("Add a hinge")
      2 => tab.type("Water", "Row −6")
      3 => tab.type("Wire", "Row 7")
      4 => for name in ["A", "Ab", "Abc"] { tab.type("Name", name) }
      5 => tab.type("Sky", "Sunset")
      else => tab.click("Remove a hinge")
    }
  }

  expect settings(tab) == ["Abc", "sunset", "-6", "7"]
  expect drawn_span(tab) == "0.0,0.0 100.0,0.0 150.0,-86.6 250.0,-86.6 300.0,0.0"
  while earlier.pop() is some(before) {
    tab.click("Undo")
    expect (settings(tab), drawn_span(tab), verdict(tab)) == before
  }

  expect tab.is_disabled("Undo")
}

test "a change that's past a limit isn't made, and the page says why" {
  tab = open_muted()
  open_level(tab, "Last Post")
  build(tab)
  tab.click("Add a hinge")
  expect complaint(tab) == "A span has 3 to 7 hinges."
  tab.type("Wire", "Row 5")
  expect complaint(tab) == "Everything has to be below the wire."
  tab.type("Water", "Row −3")
  expect complaint(tab) == "Everything has to be above the water."
  tab.paste("Name", "a".repeat(31))
  expect complaint(tab) == "A name can't be longer than 30 characters."
  expect settings(tab) == ["Last Post", "night", "-6", "7"]
  expect verdict(tab) == "Par 19" and tab.is_disabled("Undo")
  tab.type("Name", "a".repeat(30))
  expect complaint(tab) == ""
  tab.type("Name", "b".repeat(31))
  expect tab.value("Name") == "b".repeat(30) and complaint(tab) != ""
}

test "a blank name can be typed over or undone, but not saved" {
  tab = open_muted()
  build(tab)
  tab.type("Sky", "Night")
  tab.type("Name", each("", "  "))
  expect complaint(tab) == "A level needs a name." and tab.is_disabled("Save")
  if each(true, false) { tab.click("Undo") } else { tab.type("Name", "First Stretch") }
  expect settings(tab)[..2] == ["First Stretch", "night"] and complaint(tab) == ""
  expect tab.is_enabled("Save")
}

test "leaving with the name blank keeps the last name that wasn't" {
  tab = open_muted()
  build(tab)
  tab.type("Name", "Hello")
  for _ in 0..5 { tab.press("backspace") }
  expect tab.value("Name") == ""
  tab.click("Leave")
  build(tab)
  expect tab.value("Name") == "H" and tab.is_enabled("Save")
}

test "two tabs share the draft, and neither's Undo takes back the other's work" {
  (first, second) = (open_muted(), open_muted())
  build(first)
  first.type("Name", "Ours")
  build(second)
  second.type("Sky", "Night")
  expect settings(first)[..2] == ["Ours", "night"] and first.is_disabled("Undo")
  first.click("Save")
  expect heading(second) == "First Stretch" and your_levels(second) == ["Ours | Par 4"]
  build(first)
  expect second.count(css(".board")) == 0
}

test "a thing that another tab removes is no longer picked" {
  (first, second) = (open_muted(), open_muted())
  build(first)
  first.click("Add rock")
  build(second)
  second.press_in("Rock at 3, −1", "delete")
  first.press("up")
  expect first.is_disabled("Move up") and first.count(css(".hazard")) == 1
}

test "if the browser can't keep a level, a reload still finds its draft" {
  tab = open_muted()
  build(tab)
  tab.type("Name", "Precious")
  tab.set_storage_full(true)
  tab.click("Save")
  expect heading(tab) == "Precious"
  tab.set_storage_full(false)
  tab.reload()
  open_level(tab, "Humpback")
  build(tab)
  expect tab.value("Name") == "Precious"
}

test "a draft that can't be read gives way to a new one" {
  tab = open_muted()
  past_the_limits = json.encode(SavedDraft { design: detour() }).replace("-3", "-9")
  tab.store(:local, "draft", each(Text("oops"), past_the_limits))
  build(tab)
  expect tab.value("Name") == "First Stretch" and verdict(tab) == "Par 4"
}
