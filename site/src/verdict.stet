// What the workshop says of a level.
import ./chart { Chart, has_all_it_makes, stays_on_chart }
import ./contact { Contact, Obstacle, first_contact, is_real }
import ./game { Game, opening }
import ./level { Level }
import ./playable { is_shortest_win }
import ./solver { shortest_finish }
import ./span { Bend, Point, Span }
import ./winning { can_make, fits, fits_if_clear, shifted }

pub type Verdict =
  | touching(Contact)
  | out_of_reach(targets: List<Point>)
  | no_way_across
  | par(recording: List<Bend>)

// Whether one or more moves, with none refused, bring the tip to the point.
spec fn can_get_to(point: Point, start: [Bend], obstacles: [Obstacle]) -> Bool {
  opaque
  any bend: Bend, shape: Span {
    fits(shifted(start, bend), obstacles)
      and can_make(shifted(start, bend), shape.bends, obstacles)
      and shape.tip() == point
  }
}

// The first that applies.
pub fn verdict_on(level: Level) -> Verdict {
  spec starts = fits(level.start, level.obstacles())
  claim (result is :touching(_)) == not starts
  claim if result is :touching(contact) { is_real(contact, Span(level.start), level.obstacles()) }

  // Just the parcels, or the landing, that the tip can never get to are marked.
  claim if starts {
    every point: Point {
      (result is :out_of_reach(missed) and missed.has(point))
        == ((level.parcels.has(point) or point == level.landing)
          and not can_get_to(point, level.start, level.obstacles()))
    }
  }

  claim if result is :out_of_reach(missed) { not missed.is_empty() }
  claim if result is :no_way_across { not opening(level).can_be_won() }
  claim if result is :par(recording) { is_shortest_win(recording, level) }

  (span, obstacles) = (Span(level.start), level.obstacles())
  proof fits_if_clear(span, obstacles)
  if first_contact(span, obstacles) is some(contact) { return :touching(contact) }

  start = Game.start(level) else panic("a span that touches nothing starts")
  chart = Chart(start)
  targets = level.parcels + [level.landing]
  var missed = List<Point>()
  for done, target in targets {
    invariant every point: Point {
      missed.has(point)
        == (targets[..done].has(point) and not can_get_to(point, level.start, obstacles))
    }

    if not gets_to(target, start, chart) { missed.push(target) }
  }

  if not missed.is_empty() { return :out_of_reach(missed) }
  :par(shortest_finish(start) else return :no_way_across)
}

// Starting there doesn't count, so this looks on from each first move.
fn gets_to(target: Point, start: Game, chart: Chart) -> Bool {
  proved require chart.is_for(start)
  claim result == can_get_to(target, start.span.bends, start.obstacles)

  shapes = chart.shapes_reaching(target)
  spec (bends, obstacles) = (start.span.bends, start.obstacles)
  for tried, bend in Bend.all {
    invariant every earlier in Bend.all[..tried] {
      every shape: Span {
        not (fits(shifted(bends, earlier), obstacles)
          and can_make(shifted(bends, earlier), shape.bends, obstacles)
          and shape.tip() == target)
      }
    }

    first = start.span.fed(bend)
    proof fits_if_clear(first, start.obstacles)
    if first_contact(first, start.obstacles) is not none { continue }
    proof stays_on_chart(chart, start.span, bend, first)
    if shapes.any(shape => chart.leads(first, shape)) { return true }
    prove every shape: Span {
      if can_make(first.bends, shape.bends, obstacles) { chart.has(shape) }
    } by {
      has_all_it_makes(chart, first, shape)
    }
  }

  false
}
