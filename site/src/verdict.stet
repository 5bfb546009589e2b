// What the workshop says of a level.
import ./chart { Chart }
import ./contact { Contact, first_contact, is_real }
import ./game { Game, opening }
import ./level { Level }
import ./solver { shortest_finish }
import ./span { Bend, Point, Span }

pub type Verdict =
  | touching(Contact)
  | out_of_reach(targets: List<Point>)
  | no_way_across
  | par(recording: List<Bend>)

// The first that applies.
pub fn verdict_on(level: Level) -> Verdict {
  if first_contact(Span(level.start), level.obstacles()) is some(contact) {
    return :touching(contact)
  }

  start = Game.start(level) else panic("a span that touches nothing starts")
  chart = Chart(start)
  missed = (level.parcels + [level.landing]).filter(target => not gets_to(target, start, chart))
  if not missed.is_empty() { return :out_of_reach(missed) }
  :par(shortest_finish(start) else return :no_way_across)
}

// Starting there doesn't count, so this looks on from each first move.
fn gets_to(target: Point, start: Game, chart: Chart) -> Bool {
  shapes = chart.shapes_reaching(target)
  for bend in Bend.all {
    first = start.after(bend) else continue
    if shapes.any(shape => chart.leads(first.span, shape)) { return true }
  }

  false
}
