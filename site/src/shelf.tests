import ./samples { detour, first_stretch_with, random_design, thing }

fn shelf_of(designs: [Design]) -> Shelf { Shelf { designs } }

// Detour's layout, with its things placed in another order.
fn twin() -> Design {
  layout = Layout { ..detour().layout, things: detour().layout.things.reversed() }
  Proposal { name: "Twin", sky: :night, layout }
}

fn namesake() -> Design { first_stretch_with("Detour", [thing(:parcel, 0, 2)]) }

test "saving a layout that's already there changes just its name and sky" {
  var shelf = shelf_of([detour(), namesake()])
  renamed = Proposal { ..detour(), name: "Twin", sky: :night }
  expect shelf.save(twin()) == renamed and shelf == shelf_of([renamed, namesake()])
}

test "a link to a layout that's already there changes nothing" {
  var shelf = shelf_of([detour()])
  expect shelf.receive(twin()) == detour() and shelf == shelf_of([detour()])
}

test "any other layout goes at the end, even under a name that's in use" {
  var shelf = shelf_of([detour()])
  added = if each(true, false) { shelf.save(namesake()) } else { shelf.receive(namesake()) }
  expect added == namesake() and shelf == shelf_of([detour(), namesake()])
}

test "removing goes by the layout" {
  var shelf = shelf_of([detour(), namesake()])
  shelf.remove(twin().layout)
  expect shelf == shelf_of([namesake()])
}

test "what's saved reads back" (seeds: List<u8>) {
  var shelf = Shelf {}
  for seed in seeds { _ = shelf.save(random_design(seed)) }
  expect read_shelf(json.encode(shelf)) == shelf
}

test "a level that's damaged, past the limits or there twice leaves the others" {
  saved = json.encode(detour())
  damaged =
    each(Text("7"), "null", saved.replace("mast", "tower"), saved.replace("-3", "-7"), saved)
  text = `{"designs":[` + [saved, damaged, json.encode(namesake())].join(",") + "]}"
  expect read_shelf(text) == shelf_of([detour(), namesake()])
}
