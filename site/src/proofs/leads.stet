// Why `Chart.leads` gives the right answer.
part of chart

proof fn makes_one_more(
  from: [Bend],
  moves: [Bend],
  to: [Bend],
  bend: Bend,
  obstacles: [Obstacle],
) {
  require makes(from, moves, to, obstacles) and fits(shifted(to, bend), obstacles)
  claim makes(from, moves + [bend], shifted(to, bend), obstacles)

  if moves.first() is some(first) {
    makes_one_more(shifted(from, first), moves[1..], to, bend, obstacles)
  }
}

proof fn makes_an_exit(chart: Chart, from: [Bend], shape: Int, exit: Int) {
  require 0 <= shape < chart.shapes.size and chart.exits[shape].has(exit)
  require can_make(from, chart.shapes[shape].bends, chart.obstacles)
  claim 0 <= exit < chart.shapes.size and can_make(from, chart.shapes[exit].bends, chart.obstacles)

  spec (bends, obstacles) = (chart.shapes[shape].bends, chart.obstacles)
  prove every run: Run, bend: Bend {
    if makes(from, run.moves, bends, obstacles)
        and is_exit(exit, chart.shapes[shape], bend, chart.shapes) {
      can_make(from, chart.shapes[exit].bends, obstacles)
    }
  } by {
    makes_one_more(from, run.moves, bends, bend, obstacles)
  }
}

// No moves lead out of a group of shapes that has all of its own exits.
proof fn stays_among(chart: Chart, group: [Int], at: Int, moves: [Bend], to: [Bend]) {
  require group.has(at)
  require every i in group {
    0 <= i < chart.shapes.size
      and chart.shapes[i].bends != to
      and every exit in chart.exits[i] { group.has(exit) }
  }

  claim not makes(chart.shapes[at].bends, moves, to, chart.obstacles)

  if moves.first() is some(bend) {
    if chart.exits[at].first_where(exit => is_exit(exit, chart.shapes[at], bend, chart.shapes))
        is some(exit) {
      stays_among(chart, group, exit, moves[1..], to)
    }
  }
}

proof fn ends_on_chart(chart: Chart, from: [Bend], moves: [Bend], to: [Bend]) {
  require chart.numbers.has(from) and makes(from, moves, to, chart.obstacles)
  claim chart.numbers.has(to)

  if moves.first() is some(bend) {
    spec at = chart.numbers[from]
    prove any exit in chart.exits[at] { is_exit(exit, chart.shapes[at], bend, chart.shapes) }
    ends_on_chart(chart, shifted(from, bend), moves[1..], to)
  }
}

pub proof fn has_all_it_makes(chart: Chart, from: Span, to: Span) {
  require chart.has(from) and can_make(from.bends, to.bends, chart.obstacles)
  claim chart.has(to)

  prove every run: Run {
    if makes(from.bends, run.moves, to.bends, chart.obstacles) { chart.has(to) }
  } by {
    ends_on_chart(chart, from.bends, run.moves, to.bends)
  }
}
