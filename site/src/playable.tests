import ./span { written }
import ./testing/samples { detour, first_stretch_with, thing }

test "a design plays with a shortest win for its recording, or not at all" {
  expect solved(detour())?.level.recording == written("-^^----")
  for spoiler in [thing(:mast, 1, 1), thing(:parcel, 2, 2), thing(:parcel, 6, 0)] {
    expect solved(first_stretch_with("Spoiled", [spoiler])) is none
  }
}

test "a copy of one of the fifteen has the same par, another key and no next level" {
  original = built_in[each(0..built_in.size)]
  copied = solved(design.design_of(original.level)) else panic("the copy can't be won")
  expect copied.level.par() == original.level.par() and copied.key != original.key
  expect copied.next() is none
}
