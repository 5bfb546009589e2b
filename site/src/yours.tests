// Page tests of playing and deleting your own levels.
import json
import test_tabs { css }
import ./design { Proposal }
import ./testing/helpers { build, heading, marks, open_level, open_link, open_muted, play, press_delete, save_as, status, tally, your_levels }
import ./testing/samples { detour, first_stretch_with, thing }
import ./testing/saved { each_form, open_with, store_levels, while_away }

with test_tabs

test "one of your levels has previews, sketches, hints and its own saved attempt" {
  tab = open_with(each_form(), [detour()])
  expect your_levels(tab) == ["Detour | Par 7"]
  open_level(tab, "Detour")
  expect tally(tab) == ["0", "7", "0 of 2"] and tab.count(css(".preview")) == 3
  play(tab, "-^")
  tab.click("Hint")
  expect status(tab) == "Feed Up. The shortest way from here takes 5 moves."
  tab.click("The landing")
  expect tab.texts(css(".steps li")) == List.filled(4, Text("Straight"))

  tab.reload()
  expect heading(tab) == "Detour" and tally(tab)[0] == "2"
  open_level(tab, "First Stretch")
  expect tally(tab)[0] == "0" and your_levels(tab) == ["Detour | Par 7 | 2 moves in"]
  open_level(tab, "Detour")
  tab.click("Undo")
  expect tally(tab)[0] == "1"
}

test "a level of yours that's named as one of the fifteen shares nothing with it" {
  tab = open_with(each_form(), [first_stretch_with("First Stretch", [])])
  play(tab, "--")
  tab.click("Levels")
  tab.click(css(".own .tile"))
  play(tab, "----")
  expect your_levels(tab) == ["First Stretch | Par 4, best 4"] and marks(tab) == ["1: 2 moves in"]
  tab.click("See all levels")
  expect tab.texts(css(".total, #score-0 small")) == ["0 of 45 stars", "Par 4"]
}

test "Delete asks first, and takes that level's best and attempt and no other's" {
  form = each_form()
  other = first_stretch_with("Other", [])
  tab = open_with(form, [detour(), other])
  play(tab, "-")
  open_level(tab, "Other")
  play(tab, "----")
  tab.click("Undo")
  open_level(tab, "Detour")
  play(tab, "-^^----")
  tab.click("Undo")
  both = your_levels(tab)
  expect both == ["Detour | Par 7, best 7 | 6 moves in", "Other | Par 4, best 4 | 3 moves in"]
  press_delete(tab, "Detour", answer: "Cancel")
  expect heading(tab) == "Detour" and your_levels(tab) == both

  press_delete(tab, "Detour")
  expect heading(tab) == "First Stretch" and tally(tab)[0] == "1"
  store_levels(tab, form, [detour(), other])
  tab.reload()
  expect heading(tab) == "First Stretch" and your_levels(tab) == ["Detour | Par 7", both[1]]
}

test "deleting a level that isn't open leaves the one that is" {
  tab = open_with(each_form(), [detour()])
  open_level(tab, "Humpback")
  press_delete(tab, "Detour")
  expect heading(tab) == "Humpback" and your_levels(tab).is_empty()
}

test "another tab that has the level open follows its new name, and leaves when it's deleted" {
  form = each_form()
  first = open_with(form, [detour()])
  open_level(first, "Detour")
  play(first, "-")
  renamed = Proposal { ..detour(), name: "Long Way", sky: :night }
  store_levels(first, form, [renamed])
  expect heading(first) == "Long Way" and first.count(css(".stage.night")) == 1
  expect tally(first)[0] == "1"
  press_delete(open_muted(), "Long Way")
  expect heading(first) == "First Stretch"
}

test "a tab that missed a deletion saves no attempt or win for that level" {
  form = each_form()
  tab = open_with(form, [detour()])
  open_level(tab, "Detour")
  play(tab, "-^^---")
  store_levels(tab, form, [], is_heard: false)
  tab.store(:local, "places", "\{}", is_heard: false)
  play(tab, "-")
  expect heading(tab) == "First Stretch"
  store_levels(tab, form, [detour()])
  expect your_levels(tab) == ["Detour | Par 7"]
}

test "a saved level gets its par from its layout, and isn't played if it can't be won" {
  spoiled = first_stretch_with("Spoiled", [each(thing(:parcel, 6, 0), thing(:mast, 1, 1))])
  forged = json.encode(detour()).replace(`{"name"`, `{"par":2,"recording":["up","up"],"name"`)
  tab = open_muted()
  form = each_form()
  store_levels(tab, form, [spoiled, detour()])
  saved_under = if form == :older_list { Text("shelf") } else { detour().layout.key() }
  honest = try tab.stored(:local, saved_under)
  tab.store(:local, saved_under, honest.replace(json.encode(detour()), forged))
  expect tab.stored(:local, saved_under) != honest
  tab.store(:local, "bookmark", json.fill(`{"level":?,"moves":[]}`, spoiled.layout.key()))
  tab.reload()
  expect heading(tab) == "First Stretch" and your_levels(tab) == ["Detour | Par 7"]
}

test "a tab that missed the deletion of a linked level doesn't bring it back" {
  tab = open_muted()
  open_link(tab, detour())
  tab.store(:local, detour().layout.key(), none, is_heard: false)
  play(tab, "-")
  expect heading(tab) == "First Stretch" and your_levels(tab).is_empty()
}

test "an older page's levels come first, keep their places when renamed, and stay deleted" {
  tab = open_with(:older_list, [detour(), first_stretch_with("Other", [])])
  open_link(tab, first_stretch_with("New", [thing(:lantern, -5, 3)]))
  open_level(tab, "Detour")
  build(tab)
  save_as(tab, "Long Way")
  tab.reload()
  expect your_levels(tab) == ["Long Way | Par 7", "Other | Par 4", "New | Par 4"]
  press_delete(tab, "Long Way")
  tab.reload()
  expect your_levels(tab) == ["Other | Par 4", "New | Par 4"]
  open_link(tab, detour())
  expect your_levels(tab) == ["Other | Par 4", "New | Par 4", "Detour | Par 7"]
}

test "a damaged entry costs no other level, and its link mends it" {
  (tab, other) = (open_muted(), first_stretch_with("Other", []))
  for design in [detour(), other] { open_link(tab, design) }
  damaged = each(Text("oops"), tab.stored(:local, other.layout.key()) else panic("it isn't saved"))
  tab.store(:local, detour().layout.key(), damaged)
  expect your_levels(tab) == ["Other | Par 4"]
  open_link(tab, detour())
  expect your_levels(tab) == ["Other | Par 4", "Detour | Par 7"]
}

test "a level that there's no room for can be played, and is saved once another is deleted" {
  tab = open_muted()
  open_link(tab, first_stretch_with("Other", []))
  tab.set_storage_full(true)
  open_link(tab, detour())
  expect tab.is_visible("This level couldn't be saved on this device.")
  play(tab, "-")
  expect heading(tab) == "Detour" and tally(tab)[0] == "1"
  tab.set_storage_full(false)
  press_delete(tab, "Other")
  tab.reload()
  expect your_levels(tab).size == 1 and your_levels(tab)[0].starts_with("Detour")
}

test "a new name that there was no room for doesn't bring back a level that another tab deletes" {
  tab = open_with(each_form(), [detour()])
  open_link(tab, detour())
  build(tab)
  tab.type("Name", "Long Way")
  tab.set_storage_full(true)
  tab.click("Save")
  expect heading(tab) == "Long Way"
  tab.set_storage_full(false)
  press_delete(open_muted(), "Detour")
  open_link(tab, first_stretch_with("Other", []))
  expect your_levels(tab) == ["Other | Par 4"]
}

test "a tab that's away while its level is deleted and added again stays on it, with its moves" {
  tab = open_muted()
  open_link(tab, detour())
  play(tab, "-^")
  while_away(tab, is_heard: true, steps: other => {
    press_delete(other, "Detour")
    open_link(other, detour())
  })

  expect heading(tab) == "Detour" and tally(tab) == ["2", "7", "1 of 2"]
  expect your_levels(tab) == ["Detour | Par 7"]
  play(tab, "^")
  expect your_levels(tab) == ["Detour | Par 7 | 3 moves in"]
}

test "levels that there was no room for keep their order, and are saved with the next" {
  tab = open_muted()
  tab.set_storage_full(true)
  open_link(tab, detour())
  expect tab.is_visible("This level couldn't be saved on this device.")
  open_link(tab, first_stretch_with("Ann", []))
  expect your_levels(tab) == ["Detour | Par 7", "Ann | Par 4"]
  tab.set_storage_full(false)
  open_link(tab, first_stretch_with("Di", [thing(:lantern, -5, 3)]))
  tab.reload()
  expect your_levels(tab) == ["Detour | Par 7", "Ann | Par 4", "Di | Par 4"]
}
