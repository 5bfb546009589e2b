// A level as a player describes it, and the limits that it has to keep to.
import json { Json }
import ./contact { Obstacle }
import ./level { Chapter, Level }
import ./levels { airship, lantern, mast, rock }
import ./span { Bend, Point, is_corner }

// The numbers that a limit allows, including both ends.
pub data Bounds { low: Int, high: Int }

fn Bounds.has(self, number: Int) -> Bool { @low <= number <= @high }

// The limits. `Limit` puts them in words, and the spec functions keep their own numbers.
const longest_name = 30
const hinge_counts = Bounds { low: 3, high: 7 }
const parcel_counts = Bounds { low: 1, high: 4 }
const most_hazards = 6
pub const water_rows = Bounds { low: -6, high: -2 }
pub const wire_rows = Bounds { low: 4, high: 7 }
pub const landing_columns = Bounds { low: 4, high: 14 }
pub const leftmost_column = -5

pub table Sort | label: Str | first_column: Int {
  parcel       | "Parcel"   | leftmost_column
  mast         | "Mast"     | 0
  rock         | "Rock"     | 0
  lantern      | "Lantern"  | leftmost_column
  airship      | "Airship"  | leftmost_column
}

pub Sort is Json

// A hazard's place is a mast's top, a rock's top left, a lantern's bottom or an airship's tail.
pub data Thing { sort: Sort, at: Point }
pub Thing is Json

// Everything that decides how a level plays.
pub data Layout {
  start: List<Bend>,
  water_row: Int,
  wire_row: Int,
  landing: Point,
  things: List<Thing>,
}

pub Layout is Json

// What a change, a link or the browser's storage asks for, which may be past the limits.
pub data Proposal { name: Text, sky: Chapter, layout: Layout }
pub Proposal is Json

pub type Design = Proposal where it.broken_limit() is none

pub table Limit | reason: Str {
  blank_name    | "A level needs a name."
  long_name     | "A name can't be longer than 30 characters."
  hinges        | "A span has 3 to 7 hinges."
  water         | "The water has to be at row −6 to −2."
  wire          | "The wire has to be at row 4 to 7."
  parcels       | "A level has 1 to 4 parcels."
  hazards       | "A level has at most six masts, rocks, lanterns and airships in all."
  landing       | "The landing has to be at column 4 to 14."
  no_landing    | "A level needs its landing."
  too_low       | "Everything has to be above the water."
  too_high      | "Everything has to be below the wire."
  too_far_left  | "Nothing can be left of column −5, and no mast or rock left of column 0."
  too_far_right | "Nothing can be further right than the landing."
  off_the_grid  | "A parcel or the landing has to be on a point of the grid."
  shared_point  | "Each parcel, and the landing, needs a point of its own."
}

pub spec fn Proposal.is_within_limits(self) -> Bool {
  not @name.is_blank() and @name.char_count() <= 30 and @layout.is_within_limits()
}

pub fn Proposal.broken_limit(self) -> Limit? {
  claim (result is none) == @is_within_limits()

  if @name.is_blank() { return :blank_name }
  if @name.char_count() > longest_name { return :long_name }
  @layout.broken_limit()
}

pub spec fn Layout.is_within_limits(self) -> Bool {
  3 <= @start.size <= 7
    and -6 <= @water_row <= -2
    and 4 <= @wire_row <= 7
    and 1 <= @things.count(thing => thing.sort == :parcel) <= 4
    and @things.count(thing => thing.sort != :parcel) <= 6
    and 4 <= @landing.x <= 14
    and @water_row < @landing.y < @wire_row
    and is_corner(@landing)
    and every thing in @things {
      @water_row < thing.at.y < @wire_row
        and (if thing.sort is :mast | :rock { 0 } else { -5 }) <= thing.at.x <= @landing.x
        and (thing.sort != :parcel
          or (is_corner(thing.at) and thing.at != @landing and @things.count_of(thing) == 1))
    }
}

fn Layout.broken_limit(self) -> Limit? {
  claim (result is none) == @is_within_limits()

  if not hinge_counts.has(@start.size) { return :hinges }
  if not water_rows.has(@water_row) { return :water }
  if not wire_rows.has(@wire_row) { return :wire }
  if not parcel_counts.has(@things.count(thing => thing.sort == :parcel)) { return :parcels }
  if @things.count(thing => thing.sort != :parcel) > most_hazards { return :hazards }
  if not landing_columns.has(@landing.x) { return :landing }
  if @limit_at(@landing, 0) is some(limit) { return limit }
  if not is_on_grid(@landing) { return :off_the_grid }
  for thing in @things {
    if @limit_at(thing.at, thing.sort.first_column) is some(limit) { return limit }
    if thing.sort != :parcel { continue }
    if not is_on_grid(thing.at) { return :off_the_grid }
    if thing.at == @landing or @things.count(other => other == thing) > 1 { return :shared_point }
  }

  none
}

fn Layout.limit_at(self, place: Point, first_column: Int) -> Limit? {
  if place.y <= @water_row { return :too_low }
  if place.y >= @wire_row { return :too_high }
  if place.x < first_column { return :too_far_left }
  if place.x > @landing.x { return :too_far_right }
  none
}

pub fn is_on_grid(point: Point) -> Bool { point.x.floor_mod(2) == point.y.floor_mod(2) }

// The order that things were placed in makes no difference.
pub spec fn are_alike(a: Layout, b: Layout) -> Bool {
  Layout { ..a, things: b.things } == b and is_permutation(a.things, b.things)
}

fn Layout.sorted(self) -> Layout {
  Layout { ..self, things: @things.sorted_by(thing => (Int(thing.sort), thing.at.x, thing.at.y)) }
}

pub fn Layout.is_like(self, other: Layout) -> Bool {
  claim result == are_alike(self, other)

  @sorted() == other.sorted()
}

pub const key_prefix = "yours/"

// What a player's level is saved under, and so are its best and its attempt.
pub fn Layout.key(self) -> Text { key_prefix + json.encode(@sorted()) }

// Two layouts share a best and an attempt only if they're the same but for the order of things.
pub proof fn keys_tell_layouts_apart(a: Layout, b: Layout) {
  claim if are_alike(a, b) { a.key() == b.key() }
  claim if a.key() == b.key() {
    json.try_decode<Layout>(json.encode(a.sorted())) == a.sorted()
      and a.is_like(b)
      and are_alike(a, b)
  }

  prove a.key()[key_prefix.size..] == json.encode(a.sorted())
  prove b.key()[key_prefix.size..] == json.encode(b.sorted())
}

pub fn Thing.obstacle(self) -> Obstacle? {
  match @sort {
    :parcel => none
    :mast => mast(@at.x, @at.y)
    :rock => rock(@at.x, @at.y)
    :lantern => lantern(@at.x, @at.y)
    :airship => airship(@at.x, @at.y)
  }
}

// It has no recording until it has been solved.
pub fn unsolved(design: Design) -> Level {
  layout = design.layout
  Level {
    name: design.name,
    chapter: design.sky,
    advice: "",
    start: layout.start,
    landing: layout.landing,
    water_row: layout.water_row,
    wire_row: layout.wire_row,
    hazards: layout.things.filter_map(thing => thing.obstacle()),
    parcels: layout.things.filter(thing => thing.sort == :parcel).map(thing => thing.at),
    recording: [],
  }
}

pub fn design_of(level: Level) -> Design {
  parcels = level.parcels.map(at => Thing { sort: :parcel, at })
  layout = Layout {
    start: level.start,
    water_row: level.water_row,
    wire_row: level.wire_row,
    landing: level.landing,
    things: parcels + level.hazards.map(hazard => thing_of(hazard)),
  }

  Design.of(Proposal { name: level.name, sky: level.chapter, layout })
    else panic("every level is within the workshop's limits")
}

fn thing_of(hazard: Obstacle) -> Thing {
  sort = Sort.from_name(hazard.kind.name) else panic("a level's hazards are all things")
  y = if sort == :lantern { hazard.bottom } else { hazard.top }
  Thing { sort, at: Point { x: hazard.left, y } }
}
