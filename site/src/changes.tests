import ./design { design_of, unsolved }
import ./levels { levels }
import ./span { written }
import ./testing/samples { detour, first_stretch_with, thing }
import ./verdict { verdict_on }

fn made(design: Design, change: Change) -> Design {
  :made(changed) = try_change(design, change) else panic("that was refused")
  changed
}

test "a fifth parcel, an eighth hinge and a wire through a parcel are refused" {
  last_post = design_of(levels[14])
  expect try_change(last_post, :add(new_thing(:parcel, last_post))) == :refused(:parcels)
  expect try_change(last_post, :set_hinges(written("--------"))) == :refused(:hinges)
  expect try_change(last_post, :set_wire(5)) == :refused(:too_high)
  expect made(last_post, :set_wire(6)).layout == Layout { ..last_post.layout, wire_row: 6 }
}

test "adding, moving and removing touch only that thing" {
  plain = first_stretch_with("Detour", [])
  added = made(plain, :add(thing(:parcel, 0, 2)))
  expect made(added, :move(:thing(2), Point { x: -1, y: 3 })) == detour()
  expect made(added, :remove(2)) == plain
  expect try_change(plain, :remove(0)) == :refused(:parcels)
}

test "a new thing is refused only when there are enough of its kind, even in the smallest gorge" {
  landing = Point { x: 4, y: 0 }
  layout = Layout { ..detour().layout, water_row: -2, landing, things: [thing(:parcel, 3, 1)] }
  var design: Design = Proposal { ..detour(), layout }
  for sort in [Sort.parcel, :mast, :parcel, :rock, :lantern, :airship, :mast, :rock, :parcel] {
    design = made(design, :add(new_thing(sort, design)))
  }

  expect Set.of(design.layout.things.map(thing => thing.at)).size == 10
  expect try_change(design, :add(new_thing(:parcel, design))) == :refused(:parcels)
  expect try_change(design, :add(new_thing(:rock, design))) == :refused(:hazards)
}

test "on each of the fifteen, a new hazard is on a point of its own, and clear of the span" {
  design = design_of(levels[each(0..15)])
  added = new_thing(each(Sort.mast, :rock, :lantern, :airship), design)
  expect added.at != design.layout.landing
    and design.layout.things.all(other => other.at != added.at)
  expect verdict_on(unsolved(made(design, :add(added)))) is not :touching(_)
}

test "a hazard goes off the grid to keep clear of the span, and is still added if it can't" {
  layout = Layout {
    start: written("v^--"),
    water_row: -2,
    wire_row: 4,
    landing: Point { x: 4, y: 0 },
    things: [thing(:parcel, 2, 2)],
  }

  design: Design = Proposal { ..detour(), layout }
  expect new_thing(:mast, design) == thing(:mast, 0, -1)
  expect new_thing(:rock, design) == thing(:rock, 3, -1)
}

test "steps take a piece to every place that it's allowed, and to no other" {
  design = first_stretch_with("A", [thing(:airship, 0, 3)])
  piece = each(Piece.landing, Piece.thing(0), Piece.thing(1), Piece.thing(2))
  var reached = Set.of([place_of(piece, design.layout)]), to_visit: List<Design> = [design]
  while to_visit.pop() is some(from) {
    for toward in Direction.all {
      :made(next) = try_change(from, step(piece, toward, from)) else continue
      if reached.has(place_of(piece, next.layout)) { continue }
      reached.add(place_of(piece, next.layout))
      to_visit.push(next)
    }
  }

  for x in -7..17 {
    for y in -5..6 {
      at = Point { x, y }
      expect reached.has(at) == (try_change(design, :move(piece, at)) is :made(_))
    }
  }
}

test "a step down takes back a step up" {
  design = first_stretch_with("A", [thing(:parcel, 1, -1)])
  piece = each(Piece.landing, Piece.thing(0), Piece.thing(1), Piece.thing(2))
  raised = made(design, step(piece, :up, design))
  expect made(raised, step(piece, :down, raised)) == design
}
