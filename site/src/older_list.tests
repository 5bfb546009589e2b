import ./testing/samples { detour, namesake, random_design, twin }

test "removing goes by the layout" {
  var list = OlderList { designs: [detour(), namesake()] }
  list.remove(twin().layout)
  expect list.designs == [namesake()]
}

test "what's saved reads back" (seeds: List<u8>) {
  by_key = Map.of(seeds.map(seed => random_design(seed)), design => (design.layout.key(), design))
  list = OlderList { designs: by_key.values() }
  expect read_list(json.encode(list)) == list
}

test "a level that's damaged, past the limits or there twice leaves the others" {
  whole = json.encode(detour())
  damaged =
    each(Text("7"), "null", whole.replace("mast", "tower"), whole.replace("-3", "-7"), whole)
  text = `{"designs":[` + [whole, damaged, json.encode(namesake())].join(",") + "]}"
  expect read_list(text) == OlderList { designs: [detour(), namesake()] }
}
