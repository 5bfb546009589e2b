// The changes that the workshop makes to a draft.
import ./contact { keeps_off, touches }
import ./design { Design, Layout, Limit, Proposal, Sort, Thing, is_on_grid }
import ./level { Chapter }
import ./span { Bend, Point, Span, is_corner }

// Something that has a place in the picture.
pub type Piece = landing | thing(index: Int)

pub type Change =
  | rename(Text)
  | choose_sky(Chapter)
  | set_hinges(List<Bend>)
  | set_water(row: Int)
  | set_wire(row: Int)
  | add(Thing)
  | move(Piece, Point)
  | remove(index: Int)

// What the change asks for, whatever the limits.
fn proposed(design: Design, change: Change) -> Proposal {
  var proposal: Proposal = design
  match change {
    :rename(name) => proposal.name = name
    :choose_sky(sky) => proposal.sky = sky
    :set_hinges(bends) => proposal.layout.start = bends
    :set_water(row) => proposal.layout.water_row = row
    :set_wire(row) => proposal.layout.wire_row = row
    :add(thing) => proposal.layout.things.push(thing)
    :move(:landing, to) => proposal.layout.landing = to
    :move(:thing(index), to) => proposal.layout.things[index].at = to
    :remove(index) => _ = proposal.layout.things.remove(index)
  }

  proposal
}

pub type Answer = made(Design) | refused(Limit)

// A change is made whole if it keeps to every limit, and otherwise not at all.
pub fn try_change(design: Design, change: Change) -> Answer {
  spec asked = proposed(design, change)
  claim (result is :made(_)) == asked.is_within_limits()
  claim if result is :made(changed) { changed == asked }

  proposal = proposed(design, change)
  if proposal.broken_limit() is some(limit) { return :refused(limit) }
  :made(proposal)
}

pub fn place_of(piece: Piece, layout: Layout) -> Point {
  match piece {
    :landing => layout.landing
    :thing(index) => layout.things[index].at
  }
}

// As in "Parcel at 4, 2".
pub fn label_of(piece: Piece, layout: Layout) -> Text {
  name = if piece is :thing(index) { layout.things[index].sort.label } else { "Landing" }
  "{name} at {place_of(piece, layout).label()}"
}

pub fn keeps_to_grid(piece: Piece, layout: Layout) -> Bool {
  :thing(index) = piece else return true
  layout.things[index].sort == :parcel
}

table usual_row(sort: Sort) -> Int {
  :mast or :rock       => -1
  :parcel              => 1
  :lantern or :airship => 3
}

// Whether the limits allow the thing where it is, and there's nothing else on that point.
spec fn has_a_free_point(thing: Thing, layout: Layout) -> Bool {
  layout.water_row < thing.at.y < layout.wire_row
    and (if thing.sort is :mast | :rock { 0 } else { -5 }) <= thing.at.x <= layout.landing.x
    and (thing.sort != :parcel or is_corner(thing.at))
    and thing.at != layout.landing
    and every other in layout.things { other.at != thing.at }
}

spec fn is_clear_at_start(thing: Thing, layout: Layout) -> Bool {
  if thing.obstacle() is some(hazard) { keeps_off(Span(layout.start), hazard) }
}

// A new thing, on a point where there's nothing else.
pub fn new_thing(sort: Sort, design: Design) -> Thing {
  claim result.sort == sort and has_a_free_point(result, design.layout)

  // It's clear of the starting span if any free point would be.
  claim every at: Point {
    other = Thing { sort, at }
    if has_a_free_point(other, design.layout) and is_clear_at_start(other, design.layout) {
      is_clear_at_start(result, design.layout)
    }
  }

  (layout, span) = (design.layout, Span(design.layout.start))
  free = free_points(sort, layout)
  clear = free.filter(at => not touches_at_start(Thing { sort, at }, span))
  at = handiest(sort, clear)
    else handiest(sort, free)
    else panic("the smallest gorge has more points than a level has things")
  Thing { sort, at }
}

fn touches_at_start(thing: Thing, span: Span) -> Bool {
  thing.obstacle() is some(hazard) and touches(span, hazard)
}

fn free_points(sort: Sort, layout: Layout) -> List<Point> {
  claim every at: Point {
    result.has(at) == has_a_free_point(Thing { sort, at }, layout)
  }

  var free = List<Point>()
  for x in sort.first_column..=layout.landing.x {
    for y in layout.water_row + 1..layout.wire_row {
      invariant every point: Point {
        free.has(point)
          == ((point.x < x or (point.x == x and point.y < y))
            and has_a_free_point(Thing { sort, at: point }, layout))
      }

      at = Point { x, y }
      is_taken = at == layout.landing or layout.things.any(thing => thing.at == at)
      if (sort != :parcel or is_on_grid(at)) and not is_taken { free.push(at) }
    }
  }

  free
}

// A point of the grid that's over the gorge comes first, and then the nearest to the usual place.
fn handiest(sort: Sort, points: [Point]) -> Point? {
  points.min_by(at => {
    (at.x < 0 or not is_on_grid(at), (at.x - 3).abs() + 3 * (at.y - usual_row(sort)).abs())
  })
}

pub table Direction | x: Int | y: Int {
  left              | -1     | 0
  up                | 0      | 1
  down              | 0      | -1
  right             | 1      | 0
}

// Moves a piece to the next place that way.
pub fn step(piece: Piece, toward: Direction, design: Design) -> Change {
  Point { x, y } = place_of(piece, design.layout)
  if not keeps_to_grid(piece, design.layout) {
    return :move(piece, Point { x: x + toward.x, y: y + toward.y })
  }

  if toward.y == 0 { return :move(piece, Point { x: x + 2 * toward.x, y }) }

  // The grid has no point straight above or below, so it zigzags, the other way round if it has to.
  zig = if y.floor_mod(2) == 0 { 1 } else { -1 }
  usual = Change.move(piece, Point { x: x + zig, y: y + toward.y })
  other = Change.move(piece, Point { x: x - zig, y: y + toward.y })
  if try_change(design, usual) is :refused(_) and try_change(design, other) is :made(_) {
    other
  } else {
    usual
  }
}
