import ./levels { levels }
import ./testing/samples { random_design, thing }

// First Stretch has water at −3, the wire at 4, its landing at 8, 0, a parcel at 4, 2 and a mast.
fn limit_after(change: fn(edit Layout)) -> Limit? {
  var proposal: Proposal = design_of(levels[0])
  change(edit proposal.layout)
  proposal.broken_limit()
}

fn limit_with(things: [Thing]) -> Limit? { limit_after((edit it) => it.things.extend(things)) }

test "a copy of each level is within the limits, and is that level again" {
  level = levels[each(0..levels.size)]
  expect unsolved(design_of(level)) == Level { ..level, advice: "", recording: [] }
}

test "a name has 1 to 30 characters, and isn't blank" {
  (name, expected): (Text, Limit?) = each(
    ("", :blank_name),
    (" \t\u{a0}\u{3000}\u{200b}", :blank_name),
    ("a", none),
    (" a ", none),
    ("ë".repeat(30), none),
    ("🐛".repeat(30), none),
    ("a".repeat(31), :long_name),
  )
  expect Proposal { ..design_of(levels[0]), name }.broken_limit() == expected
}

test "the hinges, the water, the wire and the landing are allowed right up to their limits" {
  n = each(-8..17)
  expect (limit_after((edit it) => it.water_row = n) is none) == (-6 <= n <= -2)
  expect (limit_after((edit it) => it.wire_row = n) is none) == (4 <= n <= 7)
  expect (limit_after((edit it) => it.start = List.filled(n.abs(), Bend.up)) is none)
    == (3 <= n.abs() <= 7)
  (landing, things) = (Point { x: n, y: 0 }, [thing(:parcel, 0, 2)])
  expect (limit_after((edit it) => it = Layout { ..it, landing, things }) is none)
    == [4, 6, 8, 10, 12, 14].has(n)
  expect (limit_after((edit it) => it.landing = Point { x: 8, y: n }) is none) == [-2, 0, 2].has(n)
}

test "a thing goes between the water and the wire, and from its first column to the landing's" {
  (x, y) = (each(-7..11), each(-4..6))
  is_inside = -3 < y < 4 and -5 <= x <= 8
  is_free_point = (x + y) % 2 == 0 and (x, y) != (4, 2) and (x, y) != (8, 0)
  expect (limit_with([thing(:parcel, x, y)]) is none) == (is_inside and is_free_point)
  expect (limit_with([thing(:lantern, x, y), thing(:airship, x, y)]) is none) == is_inside
  expect (limit_with([thing(:mast, x, y)]) is none) == (is_inside and x >= 0)
  expect (limit_with([thing(:rock, x, y)]) is none) == (is_inside and x >= 0)
}

test "there are 1 to 4 parcels, and up to six hazards" {
  parcels = [0, 2, 4, 6].map(x => thing(:parcel, x, 0))
  expect limit_with(parcels[..3]) is none and limit_with(parcels) == :parcels
  expect limit_after((edit it) => it.things.clear()) == :parcels
  rocks = List.filled(6, thing(:rock, 2, -2))
  expect limit_with(rocks[..5]) is none and limit_with(rocks) == :hazards
}

test "each reason is about what's wrong" {
  expect limit_with([thing(:parcel, 1, -3)]) == :too_low
  expect limit_with([thing(:parcel, 0, 4)]) == :too_high
  expect limit_with([thing(:mast, -1, 1)]) == :too_far_left
  expect limit_with([thing(:airship, 9, 1)]) == :too_far_right
  expect limit_after((edit it) => it.landing.x = 4) == :too_far_right
  expect limit_with([thing(:parcel, 1, 2)]) == :off_the_grid
  expect limit_with([thing(:parcel, 4, 2)]) == :shared_point
  expect limit_with([thing(:parcel, 8, 0)]) == :shared_point
}

test "no numbers make the check panic" (proposal: Proposal) { _ = proposal.broken_limit() }

test "a key goes by the whole layout, in whatever order things were placed" (a: u64, b: u64) {
  (layout, other) = (random_design(a).layout, random_design(b).layout)
  expect Layout { ..layout, things: layout.things.reversed() }.key() == layout.key()
  for changed in [
    Layout { ..layout, start: other.start },
    Layout { ..layout, water_row: other.water_row },
    Layout { ..layout, wire_row: other.wire_row },
    Layout { ..layout, landing: other.landing },
    Layout { ..layout, things: layout.things + layout.things[..1] },
  ] {
    expect (changed.key() == layout.key()) == (changed == layout)
  }
}

// Results and attempts are saved under it, so another spelling would take them away.
test "a key is spelled as it always has been" {
  expect design_of(levels[0]).layout.key()
    == `yours/{"start":["up","up","down","down"],"water_row":-3,"wire_row":4,"landing":{"x":8,"y":0},`
      + `"things":[{"sort":"parcel","at":{"x":4,"y":2}},{"sort":"mast","at":{"x":5,"y":-1}}]}`
}
