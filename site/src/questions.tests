// Page tests of a question that's left unanswered while another tab works.
import test_tabs { css }
import ./helpers {
  add_at, build, build_detour, open_level, open_muted, pieces, question, save_as, your_levels,
}

with test_tabs

test "a Discard that's unanswered stands through a change, and closes when the draft is saved" {
  (first, second) = (open_muted(), open_muted())
  build_detour(first)
  first.click("Discard")
  build(second)
  add_at(second, "parcel", 0, 2)
  expect question(first) == "Discard this draft?"
  second.click("Save")
  expect question(first) == ""
  open_level(second, "Humpback")
  build(second)
  add_at(second, "parcel", 2, 2)
  build(first)
  expect first.value("Name") == "Humpback"
  expect pieces(first).filter(it => it.starts_with("Parcel"))
    == ["Parcel at 1, 3", "Parcel at 2, 2"]
}

test "a Delete that's unanswered closes when the level is renamed" {
  (first, second) = (open_muted(), open_muted())
  build_detour(first)
  save_as(first, "Detour")
  first.click("Levels")
  first.click("Delete Detour")
  expect question(first) == "Delete “Detour”?"
  open_level(second, "Detour")
  build(second)
  save_as(second, "Keep")
  expect question(first) == ""
  first.click("Close")
  for tab in [first, second] { expect your_levels(tab) == ["Keep | Par 7"] }

  first.click("Levels")
  first.click("Delete Keep")
  expect question(first) == "Delete “Keep”?"
  first.click(css(".confirm button", text: "Delete"))
  expect your_levels(second).is_empty()
}
