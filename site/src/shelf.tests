import ./samples { detour, namesake, twin }

fn shelf_of(designs: [Design]) -> Shelf { Shelf { designs } }

test "saving a layout that's already there changes just its name and sky" {
  var shelf = shelf_of([detour(), namesake()])
  renamed = Proposal { ..detour(), name: "Twin", sky: :night }
  expect shelf.save(twin()) == renamed and shelf == shelf_of([renamed, namesake()])
}

test "a link to a layout that's already there changes nothing" {
  var shelf = shelf_of([detour()])
  expect shelf.receive(twin()) == detour() and shelf == shelf_of([detour()])
}

test "any other layout goes at the end, even under a name that's in use" {
  var shelf = shelf_of([detour()])
  added = if each(true, false) { shelf.save(namesake()) } else { shelf.receive(namesake()) }
  expect added == namesake() and shelf == shelf_of([detour(), namesake()])
}
