// Page tests of playing and deleting your own levels.
import json
import random
import test_tabs { BrowserTab, css }
import ./design { Proposal }
import ./span { written }
import ./testing/helpers {
  add_at, build, heading, marks, open_level, open_link, open_muted, pieces, play, press_delete,
  save_as, status, tally, your_levels,
}
import ./testing/samples { detour, first_stretch_with, thing }
import ./testing/saved { each_form, open_with, store_levels, while_away }

with test_tabs

test "one of your levels has previews, sketches, hints and its own saved attempt" {
  tab = open_with(each_form(), [detour()])
  expect your_levels(tab) == ["Detour | Par 7"]
  open_level(tab, "Detour")
  expect tally(tab) == ["0", "7", "0 of 2"] and tab.count(css(".preview")) == 3
  play(tab, "-^")
  tab.click("Hint")
  expect status(tab) == "Feed Up. The shortest way from here takes 5 moves."
  tab.click("The landing")
  expect tab.texts(css(".steps li")) == List.filled(4, Text("Straight"))

  tab.reload()
  expect heading(tab) == "Detour" and tally(tab)[0] == "2"
  open_level(tab, "First Stretch")
  expect tally(tab)[0] == "0" and your_levels(tab) == ["Detour | Par 7 | 2 moves in"]
  open_level(tab, "Detour")
  tab.click("Undo")
  expect tally(tab)[0] == "1"
}

test "a level of yours that's named as one of the fifteen shares nothing with it" {
  tab = open_with(each_form(), [first_stretch_with("First Stretch", [])])
  play(tab, "--")
  tab.click("Levels")
  tab.click(css(".own .tile"))
  play(tab, "----")
  expect your_levels(tab) == ["First Stretch | Par 4, best 4"] and marks(tab) == ["1: 2 moves in"]
  tab.click("See all levels")
  expect tab.texts(css(".total, #score-0 small")) == ["0 of 45 stars", "Par 4"]
}

test "Delete asks first, and takes that level's best and attempt and no other's" {
  form = each_form()
  other = first_stretch_with("Other", [])
  tab = open_with(form, [detour(), other])
  play(tab, "-")
  open_level(tab, "Other")
  play(tab, "----")
  tab.click("Undo")
  open_level(tab, "Detour")
  play(tab, "-^^----")
  tab.click("Undo")
  both = your_levels(tab)
  expect both == ["Detour | Par 7, best 7 | 6 moves in", "Other | Par 4, best 4 | 3 moves in"]
  press_delete(tab, "Detour", answer: "Cancel")
  expect heading(tab) == "Detour" and your_levels(tab) == both

  press_delete(tab, "Detour")
  expect heading(tab) == "First Stretch" and tally(tab)[0] == "1"
  store_levels(tab, form, [detour(), other])
  tab.reload()
  expect heading(tab) == "First Stretch" and your_levels(tab) == ["Detour | Par 7", both[1]]
}

test "deleting a level that isn't open leaves the one that is" {
  tab = open_with(each_form(), [detour()])
  open_level(tab, "Humpback")
  press_delete(tab, "Detour")
  expect heading(tab) == "Humpback" and your_levels(tab).is_empty()
}

test "another tab that has the level open follows its new name, and leaves when it's deleted" {
  form = each_form()
  first = open_with(form, [detour()])
  open_level(first, "Detour")
  play(first, "-")
  renamed = Proposal { ..detour(), name: "Long Way", sky: :night }
  store_levels(first, form, [renamed])
  expect heading(first) == "Long Way" and first.count(css(".stage.night")) == 1
  expect tally(first)[0] == "1"
  press_delete(open_muted(), "Long Way")
  expect heading(first) == "First Stretch"
}

test "a tab that missed a deletion saves no attempt or win for that level" {
  form = each_form()
  tab = open_with(form, [detour()])
  open_level(tab, "Detour")
  play(tab, "-^^---")
  store_levels(tab, form, [], is_heard: false)
  tab.store(:local, "places", "\{}", is_heard: false)
  play(tab, "-")
  expect heading(tab) == "First Stretch"
  store_levels(tab, form, [detour()])
  expect your_levels(tab) == ["Detour | Par 7"]
}

test "a saved level gets its par from its layout, and isn't played if it can't be won" {
  spoiled = first_stretch_with("Spoiled", [each(thing(:parcel, 6, 0), thing(:mast, 1, 1))])
  forged = json.encode(detour()).replace(`{"name"`, `{"par":2,"recording":["up","up"],"name"`)
  tab = open_muted()
  form = each_form()
  store_levels(tab, form, [spoiled, detour()])
  saved_under = if form == :older_list { Text("shelf") } else { detour().layout.key() }
  honest = try tab.stored(:local, saved_under)
  tab.store(:local, saved_under, honest.replace(json.encode(detour()), forged))
  expect tab.stored(:local, saved_under) != honest
  tab.store(:local, "bookmark", json.fill(`{"level":?,"moves":[]}`, spoiled.layout.key()))
  tab.reload()
  expect heading(tab) == "First Stretch" and your_levels(tab) == ["Detour | Par 7"]
}

test "a tab that missed the deletion of a linked level doesn't bring it back" {
  tab = open_muted()
  open_link(tab, detour())
  tab.store(:local, detour().layout.key(), none, is_heard: false)
  play(tab, "-")
  expect heading(tab) == "First Stretch" and your_levels(tab).is_empty()
}

test "a tab that's away while its level is deleted and added again stays on it, with its moves" {
  tab = open_muted()
  open_link(tab, detour())
  play(tab, "-^")
  while_away(tab, is_heard: true, steps: other => {
    press_delete(other, "Detour")
    open_link(other, detour())
  })

  expect heading(tab) == "Detour" and tally(tab) == ["2", "7", "1 of 2"]
  expect your_levels(tab) == ["Detour | Par 7"]
  play(tab, "^")
  expect your_levels(tab) == ["Detour | Par 7 | 3 moves in"]
}

test "your levels are told apart by their layouts, and not their names" {
  tab = open_muted()
  build(tab)
  add_at(tab, "parcel", -1, 3)
  save_as(tab, "Humpback")
  play(tab, "-^")
  expect marks(tab) == ["16: 2 moves in"]
  tab.click("Levels")
  tab.click(css(".tile:has(#score-3)"))
  expect tally(tab)[..2] == ["0", "8"]

  tab.click("Levels")
  tab.click(css(".own .tile"))
  build(tab)
  tab.press_in("Parcel at 4, 2", "delete")
  add_at(tab, "parcel", 4, 2)
  tab.type("Sky", "Night")
  save_as(tab, "Detour")
  expect your_levels(tab) == ["Detour | Par 7 | 2 moves in"] and tally(tab)[0] == "2"
  expect heading(tab) == "Detour" and tab.count(css(".stage.night")) == 1

  build(tab)
  add_at(tab, "parcel", 0, 2)
  tab.click("Save")
  expect tally(tab)[..2] == ["0", "8"]
  expect your_levels(tab) == ["Detour | Par 7 | 2 moves in", "Detour | Par 8"]
}

// The rest compares the list with a plain model, while two tabs build, share, play and delete
// levels.

// First Stretch with these further parcels, and a shortest win.
table Course | parcels: List<(Int, Int)> | win: Literal {
  plain      | []                        | "----"
  at_start   | [(3, 3)]                  | "----"
  detour     | [(-1, 3)]                 | "-^^----"
}

data ModelLevel { course: Course, name: Text, best: Int? = none, moves: Int = 0 }

fn ModelLevel.listed(self) -> Text {
  var text = "{@name} | Par {@course.win.size}"
  if @best is some(best) { text.add(", best {best}") }
  if @moves > 0 { text.add(" | {@moves.with_noun("move", "moves")} in") }
  text
}

fn build_and_save(tab: BrowserTab, course: Course, name: Str) {
  build(tab)
  for extra in pieces(tab)[3..] { tab.press_in(extra, "delete") }
  for (x, y) in course.parcels { add_at(tab, "parcel", x, y) }
  tab.type("Name", name)
  tab.click("Save")
}

fn click_in_list(tab: BrowserTab, at: Int, part: Str) {
  tab.click("Levels")
  tab.click(css(".own:nth-child({at + 1}) {part}"))
}

test "nothing that's done to one level changes another's layout, attempt or best" {
  set_time_limit(5m)
  tabs = [open_muted(), open_muted()]
  for tab in tabs { tab.set_frame_rate(4) }
  play(tabs[0], "--")
  var rng = random.new(u64(each(0..4))), model = List<ModelLevel>()
  for _ in 0..16 {
    tab = copy tabs[rng.below(2)]
    course = Course.all[rng.below(3)]
    name = Text(["First Stretch", "Same"][rng.below(2)])
    match (model.find_where(entry => entry.course == course), rng.below(6)) {
      (found, 0..=1) => {
        build_and_save(tab, course, name)
        if found is some(at) {
          model[at].name = name
        } else {
          model.push(ModelLevel { course, name })
        }
      }
      (some(at), 2) => {
        click_in_list(tab, at, ".actions :last-child")
        tab.click(css(".confirm button", text: "Delete"))
        tab.click("Close")
        _ = model.remove(at)
      }
      (some(at), 3..=4) => {
        click_in_list(tab, at, ".tile")
        tab.press("r")
        count = if rng.below(2) == 0 { course.win.size } else { 1 + rng.below(3) }
        for bend in written(course.win)[..count] { tab.click(bend.label) }
        model[at].moves = count % course.win.size
        if count == course.win.size { model[at].best = count }
      }
      (found, _) => {
        things = course.parcels.map(((x, y)) => thing(:parcel, x, y))
        open_link(tab, first_stretch_with(name, things))
        entry = if found is some(at) { model[at] } else { ModelLevel { course, name } }
        expect heading(tab) == entry.name and tally(tab)[0] == "{entry.moves}"
        if found is none { model.push(entry) }
      }
    }

    expect your_levels(tabs[rng.below(2)]) == model.map(entry => entry.listed())
  }

  tabs[1].reload()
  expect your_levels(tabs[1]) == model.map(entry => entry.listed())
  expect marks(tabs[1])[0] == "1: 2 moves in"
}
