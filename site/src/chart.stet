// Every shape that a level's span can be brought to, and the moves between them.
//
// Looking for contacts is the slow part of a search. A chart does that once for the level, so a
// search of it is quick enough to run after every move.
import ./contact { Obstacle, first_contact }
import ./game { Game }
import ./span { Bend, Point, Span }
import ./winning {
  Position, Run, bends_decide_joints, can_make, fits, fits_if_clear, is_a_win, makes, reaches,
  reaches_its_tip, shifted,
}

part proofs/leads
part proofs/can_be_won

// A shape's number is its place in `shapes`. Its exits are the numbers of the shapes that one
// allowed move leads to.
pub type Chart {
  pub readonly obstacles: List<Obstacle>,
  shapes: List<Span>,
  numbers: Map<List<Bend>, Int>,
  exits: List<List<Int>>,
}
  claim is_numbered(@shapes, @numbers)
  claim every shape in @shapes {
    fits(shape.bends, @obstacles) and shape.bends.size == @shapes[0].bends.size
  }
  claim @exits.size == @shapes.size
  claim every i in 0..@shapes.size { are_exits(@exits[i], @shapes[i], @shapes, @obstacles) }

spec fn is_numbered(shapes: [Span], numbers: Map<List<Bend>, Int>) -> Bool {
  (every i, shape in shapes { numbers.get(shape.bends) == i })
    and (every bends, i in numbers { 0 <= i < shapes.size and shapes[i].bends == bends })
}

spec fn is_exit(exit: Int, from: Span, bend: Bend, shapes: [Span]) -> Bool {
  0 <= exit < shapes.size and shapes[exit].bends == shifted(from.bends, bend)
}

// Each exit is a move's, and each move that's allowed has an exit.
spec fn are_exits(exits: [Int], from: Span, shapes: [Span], obstacles: [Obstacle]) -> Bool {
  (every exit in exits {
    any bend: Bend { is_exit(exit, from, bend, shapes) }
  })
    and (every bend: Bend {
      if fits(shifted(from.bends, bend), obstacles) {
        any exit in exits { is_exit(exit, from, bend, shapes) }
      }
    })
}

pub spec fn Chart.has(self, shape: Span) -> Bool { @numbers.has(shape.bends) }

// Whether the game is one on this chart's level.
pub spec fn Chart.is_for(self, game: Game) -> Bool {
  game.obstacles == @obstacles and @has(game.span)
}

pub proof fn are_as_long(chart: Chart, a: Span, b: Span) {
  require chart.has(a) and chart.has(b)
  claim a.bends.size == b.bends.size
}

// No allowed move leaves the chart.
pub proof fn stays_on_chart(chart: Chart, from: Span, bend: Bend, to: Span) {
  require chart.has(from)
    and to.bends == shifted(from.bends, bend)
    and fits(to.bends, chart.obstacles)
  claim chart.has(to)

  spec number = chart.numbers[from.bends]
  prove any exit in chart.exits[number] { is_exit(exit, chart.shapes[number], bend, chart.shapes) }
}

pub fn Chart.new(start: Game) -> Chart {
  claim result.is_for(start)

  var shapes: List<Span> = [start.span]
  var numbers = Map<List<Bend>, Int>()
  var all_exits = List<List<Int>>()
  numbers[start.span.bends] = 0
  proof fits_if_clear(start.span, start.obstacles)
  while all_exits.size < shapes.size {
    invariant all_exits.size <= shapes.size and numbers.has(start.span.bends)
    invariant is_numbered(shapes, numbers)
    invariant every shape in shapes {
      fits(shape.bends, start.obstacles) and shape.bends.size == start.span.bends.size
    }

    invariant every i in 0..all_exits.size {
      are_exits(all_exits[i], shapes[i], shapes, start.obstacles)
    }

    var exits = List<Int>()
    spec from = shapes[all_exits.size]
    for tried, bend in Bend.all {
      invariant all_exits.size < shapes.size
        and shapes[all_exits.size] == from
        and numbers.has(start.span.bends)
      invariant is_numbered(shapes, numbers)
      invariant every shape in shapes {
        fits(shape.bends, start.obstacles) and shape.bends.size == start.span.bends.size
      }

      invariant every i in 0..all_exits.size {
        are_exits(all_exits[i], shapes[i], shapes, start.obstacles)
      }

      invariant every exit in exits {
        any fed: Bend { is_exit(exit, from, fed, shapes) }
      }

      invariant every fed in Bend.all[..tried] {
        if fits(shifted(from.bends, fed), start.obstacles) {
          any exit in exits { is_exit(exit, from, fed, shapes) }
        }
      }

      shape = shapes[all_exits.size].fed(bend)
      prove shape.bends == shifted(from.bends, bend)
      proof fits_if_clear(shape, start.obstacles)
      if not numbers.has(shape.bends) {
        if first_contact(shape, start.obstacles) is not none { continue }
        numbers[shape.bends] = shapes.size
        shapes.push(shape)
      }

      prove is_exit(numbers[shape.bends], from, bend, shapes)
      exits.push(numbers[shape.bends])
    }

    all_exits.push(exits)
  }

  Chart { obstacles: start.obstacles, shapes, numbers, exits: all_exits }
}

// Every caller has to prove that its shape is on this chart, and not another level's.
fn Chart.number_of(self, shape: Span) -> Int {
  proved require @has(shape)
  claim never panics
  claim 0 <= result < @shapes.size and @shapes[result].bends == shape.bends

  @numbers[shape.bends]
}

pub fn Chart.shapes_reaching(self, target: Point) -> List<Span> {
  claim every shape in result { @has(shape) and shape.tip() == target }
  claim every shape: Span {
    if @has(shape) and shape.tip() == target { result.has(shape) }
  } by {
    bends_decide_joints(shape, @shapes[@numbers[shape.bends]])
  }

  @shapes.filter(shape => shape.tip() == target)
}

// Whether some run of allowed moves turns one shape into the other, even past a win.
pub fn Chart.leads(self, from: Span, to: Span) -> Bool {
  proved require @has(from) and @has(to)
  claim result == can_make(from.bends, to.bends, @obstacles)

  goal = @number_of(to)
  var seen = List.filled(@shapes.size, false)
  var to_visit: List<Int> = [@number_of(from)]

  // Every shape that's been found can be made, and is either in line or has had its exits found.
  spec first = to_visit[0]
  spec var found: [Int] = [first]
  while to_visit.pop() is some(shape) {
    invariant every i in to_visit { found.has(i) }
    invariant every i in found {
      0 <= i < @shapes.size and can_make(from.bends, @shapes[i].bends, @obstacles)
    }

    invariant every i in found {
      to_visit.has(i) or (i != goal and every exit in @exits[i] { found.has(exit) })
    }

    if shape == goal { return true }
    for tried, next in @exits[shape] {
      invariant seen.size == @shapes.size and found.has(first)
      invariant every i in 0..seen.size {
        if seen[i] { found.has(i) }
      }

      invariant every i in to_visit { found.has(i) }
      invariant every i in found {
        0 <= i < @shapes.size and can_make(from.bends, @shapes[i].bends, @obstacles)
      }

      invariant every i in found {
        i == shape or to_visit.has(i) or (i != goal and every exit in @exits[i] { found.has(exit) })
      }

      invariant every exit in @exits[shape][..tried] { found.has(exit) }

      if seen[next] { continue }
      proof makes_an_exit(self, from.bends, shape, next)
      spec found = found + [next]
      seen[next] = true
      to_visit.push(next)
    }
  }

  prove every run: Run { not makes(from.bends, run.moves, to.bends, @obstacles) } by {
    stays_among(self, found, first, run.moves, to.bends)
  }

  false
}

// A bit for each parcel that's at this point.
fn parcels_at(point: Point, parcels: [Point]) -> u32 {
  require parcels.size < 32
  claim every k in 0..32 {
    has_bit32(result, k) == (k < parcels.size and parcels[k] == point)
  }

  var bits: u32 = 0
  for i, parcel in parcels {
    if parcel == point { bits |= u32(1) << i }
  }

  bits
}

// Whether the game is won, or some further moves win it.
pub fn Chart.can_be_won(self, game: Game) -> Bool {
  proved require @is_for(game)
  require game.waiting.size < 32
  claim result == game.position().can_be_won()

  // A state is a shape's number, and a bit for each parcel that has been hooked on the way.
  hooks = @shapes.map(shape => parcels_at(shape.tip(), game.waiting))
  all_hooked = (u32(1) << game.waiting.size) - 1
  var seen = List.filled(@shapes.size * (Int(all_hooked) + 1), false)
  var to_visit: List<(Int, u32)> = [(@number_of(game.span), 0)]

  // A win from any state that's been found wins the game. Each is in line, or has been explored.
  spec first = to_visit[0]
  spec var found: [(Int, u32)] = [first]
  proof none_hooked(game.waiting)
  prove position_of(self, game, first) == game.position()
  prove are_hooks(hooks, self, game)
  while to_visit.pop() is some((shape, hooked)) {
    invariant are_marked(seen, found, @shapes.size)
    invariant every state in to_visit { found.has(state) }
    invariant every state in found { is_on_the_way(self, game, state) }
    invariant every state in found {
      to_visit.has(state) or is_explored(self, game, hooks, found, state)
    }

    proof is_won_when_all_hooked(self, game, (shape, hooked), all_hooked)
    if hooked == all_hooked and @shapes[shape].tip() == game.landing { return true }
    for tried, next in @exits[shape] {
      invariant found.has(first)
      invariant are_marked(seen, found, @shapes.size)
      invariant every state in to_visit { found.has(state) }
      invariant every state in found { is_on_the_way(self, game, state) }
      invariant every state in found {
        state == (shape, hooked)
          or to_visit.has(state)
          or is_explored(self, game, hooks, found, state)
      }

      invariant every exit in @exits[shape][..tried] { found.has((exit, hooked | hooks[exit])) }

      now_hooked = hooked | hooks[next]
      position = Int(now_hooked) * @shapes.size + next
      proof takes_an_exit(self, game, hooks, (shape, hooked), next)
      prove position == place_of((next, now_hooked), @shapes.size)
      prove every state in found {
        if place_of(state, @shapes.size) == position { state == (next, now_hooked) }
      } by {
        places_differ(state, (next, now_hooked), @shapes.size)
      }

      if seen[position] { continue }
      spec found = found + [(next, now_hooked)]
      seen[position] = true
      to_visit.push((next, now_hooked))
    }
  }

  prove every run: Run { not game.position().is_won_by(run.moves) } by {
    never_wins(self, game, hooks, found, first, run.moves)
  }

  false
}
