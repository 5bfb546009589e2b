// Designs that the tests share.
import random
import ../design { Design, Layout, Proposal, Sort, Thing, design_of }
import ../level { Chapter }
import ../levels { levels }
import ../span { Bend, Point }

pub fn thing(sort: Sort, x: Int, y: Int) -> Thing { Thing { sort, at: Point { x, y } } }

pub fn first_stretch_with(name: Str, things: [Thing]) -> Design {
  var proposal = Proposal { ..design_of(levels[0]), name }
  proposal.layout.things.extend(things)
  Design.of(proposal) else panic("that's past the limits")
}

pub fn detour() -> Design { first_stretch_with("Detour", [thing(:parcel, -1, 3)]) }

// Any design that's within the limits, with up to `most_hinges`.
pub fn random_design(seed: u64, most_hinges: Int = 5) -> Design {
  var rng = random.new(seed)
  loop {
    start = List.filled_by(3 + rng.below(most_hinges - 2), _ => Bend.all[rng.below(3)])
    landing = Point { x: 4 + rng.below(2 * start.size - 2), y: rng.below(5) - 2 }
    var things = List<Thing>()
    for _ in 0..1 + rng.below(4) {
      things.push(thing(:parcel, rng.below(11) - 2, rng.below(7) - 2))
    }

    for _ in 0..rng.below(4) {
      things.push(thing(Sort.all[1 + rng.below(4)], rng.below(15) - 5, rng.below(11) - 5))
    }

    layout = Layout {
      start,
      water_row: -2 - rng.below(5),
      wire_row: 4 + rng.below(4),
      landing,
      things,
    }

    return Design.of(Proposal { name: "Level {seed}", sky: Chapter.all[rng.below(3)], layout })
      else continue
  }
}

// Detour's layout, with its things placed in another order.
pub fn twin() -> Design {
  layout = Layout { ..detour().layout, things: detour().layout.things.reversed() }
  Proposal { name: "Twin", sky: :night, layout }
}

// Another layout under Detour's name.
pub fn namesake() -> Design { first_stretch_with("Detour", [thing(:parcel, 0, 2)]) }
