import json
import test_tabs
import ./testing/helpers { build, open_level, open_link, press_delete, save_as, your_levels }
import ./testing/samples { detour, first_stretch_with, namesake, random_design, thing, twin }
import ./testing/saved { open_with }

test "removing goes by the layout" {
  var list = OlderList { designs: [detour(), namesake()] }
  list.remove(twin().layout)
  expect list.designs == [namesake()]
}

test "what's saved reads back" (seeds: List<u8>) {
  by_key = Map.of(seeds.map(seed => random_design(seed)), design => (design.layout.key(), design))
  list = OlderList { designs: by_key.values() }
  expect read_list(json.encode(list)) == list
}

test "a level that's damaged, past the limits or there twice leaves the others" {
  whole = json.encode(detour())
  damaged =
    each(Text("7"), "null", whole.replace("mast", "tower"), whole.replace("-3", "-7"), whole)
  text = `{"designs":[` + [whole, damaged, json.encode(namesake())].join(",") + "]}"
  expect read_list(text) == OlderList { designs: [detour(), namesake()] }
}

test "an older page's levels come first, keep their places when renamed, and stay deleted"
    with test_tabs {
  tab = open_with(:older_list, [detour(), first_stretch_with("Other", [])])
  open_link(tab, first_stretch_with("New", [thing(:lantern, -5, 3)]))
  open_level(tab, "Detour")
  build(tab)
  save_as(tab, "Long Way")
  tab.reload()
  expect your_levels(tab) == ["Long Way | Par 7", "Other | Par 4", "New | Par 4"]
  press_delete(tab, "Long Way")
  tab.reload()
  expect your_levels(tab) == ["Other | Par 4", "New | Par 4"]
  open_link(tab, detour())
  expect your_levels(tab) == ["Other | Par 4", "New | Par 4", "Detour | Par 7"]
}
