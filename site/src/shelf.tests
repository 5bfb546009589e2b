import ./testing/samples { detour, first_stretch_with, namesake, twin }

// Detour and then its namesake, as entries or in an older page's list.
fn two_levels() -> Shelf {
  designs = [detour(), namesake()]
  if each(true, false) { return Shelf(Map(), designs) }
  var shelf = Shelf(Map(), [])
  for design in designs { shelf.write(shelf.entry_for_save(design, "first")) }
  shelf
}

fn Shelf.write(edit self, take entry: Entry) { @entries[entry.design.layout.key()] = entry }

test "saving a layout that's already there changes just its name and sky" {
  var shelf = two_levels()
  renamed = Proposal { ..detour(), name: "Twin", sky: :night }
  entry = shelf.entry_for_save(twin(), "second")
  shelf.write(entry)
  expect entry.design == renamed and shelf.designs() == [renamed, namesake()]
}

test "a level's stamp changes with its name, and not with its sky" {
  shelf = two_levels()
  expect shelf.entry_for_save(twin(), "second").stamp == "second"
  expect shelf.entry_for_save(Proposal { ..detour(), sky: :night }, "second").stamp
    == shelf.stamp_of(detour().layout.key())
}

test "a link to a layout that's already there changes nothing" {
  shelf = two_levels()
  expect shelf.entry_for_link(twin(), "second") is none
  expect shelf.find(twin().layout.key()) == detour()
}

test "any other layout goes at the end, even under a name that's in use" {
  var shelf = two_levels()
  added = first_stretch_with("Detour", [])
  entry = try each(some(shelf.entry_for_save(added, "")), shelf.entry_for_link(added, ""))
  shelf.write(entry)
  expect entry.design == added and shelf.designs() == [detour(), namesake(), added]
}
