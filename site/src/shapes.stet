// Finds what has to be fed to make a shape.
import ./chart { Chart, are_as_long }
import ./contact { Obstacle, first_contact }
import ./game { Game }
import ./span { Bend, Span }
import ./winning { Run, can_make, fits_if_clear, makes }

// A shape is direct if the bends that aren't in yet can be fed now, with none refused. It's blocked
// if other moves have to come first, and impossible if no moves make it.
pub type Prospect = direct | blocked | impossible

// `order` has a shape's bends as they're fed, so the tip's comes first.
pub data Recipe { order: List<Bend>, already_in: Int, prospect: Prospect }

// Feeding the rest of the bends makes the shape, with none refused, just when it's called direct.
// No fewer moves make it, and one that isn't direct takes more moves than it has hinges.
pub spec fn Recipe.is_true_of(self, shape: Span, game: Game) -> Bool {
  (from, obstacles) = (game.span.bends, game.obstacles)
  fewest = if @prospect == :direct { @order.size - @already_in } else { @order.size + 1 }
  @order == shape.bends.reversed()
    and 0 <= @already_in <= @order.size
    and (@prospect == :direct) == makes(from, @order[@already_in..], shape.bends, obstacles)
    and (@prospect != :impossible) == can_make(from, shape.bends, obstacles)
    and takes_at_least(fewest, shape, game)
}

spec fn takes_at_least(count: Int, shape: Span, game: Game) -> Bool {
  every run: Run {
    if makes(game.span.bends, run.moves, shape.bends, game.obstacles) { run.moves.size >= count }
  }
}

// It makes use of as many of the bends that are already at the base as it can.
pub fn recipe_for(shape: Span, game: Game, chart: Chart) -> Recipe {
  proved require chart.is_for(game) and chart.has(shape)
  claim result.is_true_of(shape, game)

  // Two shapes on one chart have as many hinges, so their bends can be compared.
  proof are_as_long(chart, shape, game.span)
  order = shape.bends.reversed()
  for already_in in reverse 0..order.size + 1 {
    invariant takes_at_least(order.size + 1 - already_in, shape, game)

    is_head_start = game.span.bends[..already_in] == shape.bends[order.size - already_in..]
    prove if is_head_start {
      after_feeding(game.span.bends, order[already_in..]) == shape.bends
    }

    if is_head_start and can_feed(game, order[already_in..]) {
      return Recipe { order, already_in, prospect: :direct }
    }

    prove every run: Run {
      if run.moves.size == order.size - already_in {
        not makes(game.span.bends, run.moves, shape.bends, game.obstacles)
      }
    } by {
      has_one_short_way(game.span.bends, run.moves, shape.bends, game.obstacles)
    }
  }

  prospect: Prospect = if chart.leads(game.span, shape) { :blocked } else { :impossible }
  Recipe { order, already_in: 0, prospect }
}

pub spec fn has_impossible_last(shapes: [Span], game: Game) -> Bool {
  every later in 0..shapes.size {
    if can_make(game.span.bends, shapes[later].bends, game.obstacles) {
      every shape in shapes[..later] { can_make(game.span.bends, shape.bends, game.obstacles) }
    }
  }
}

// If a shape can be fed straight away, none that takes more moves comes before it.
pub spec fn has_quickest_first(shapes: [Span], game: Game) -> Bool {
  every later in 0..shapes.size {
    every earlier in 0..later {
      every count in 0..=game.span.bends.size + 1 {
        if takes_at_least(count, shapes[earlier], game) {
          takes_at_least(count, shapes[later], game)
        }
      }
    }
  }
}

// The shapes that can be fed straight away come first, and of those the quickest. The ones that
// can't be made come last.
pub fn quickest_first(shapes: [Span], game: Game, chart: Chart) -> List<Span> {
  proved require chart.is_for(game) and every shape in shapes { chart.has(shape) }
  claim is_permutation(result, shapes)
  claim has_impossible_last(result, game)
  claim has_quickest_first(result, game)

  shapes.sorted_by(shape => {
    recipe = recipe_for(shape, game, chart)
    (Int(recipe.prospect), -recipe.already_in)
  })
}

spec fn after_feeding(bends: [Bend], moves: [Bend]) -> [Bend] {
  (moves.reversed() + bends)[..bends.size]
}

// If no bend that's fed has yet dropped off the tip, the shape shows what the moves were.
proof fn has_one_short_way(from: [Bend], moves: [Bend], to: [Bend], obstacles: [Obstacle]) {
  require makes(from, moves, to, obstacles) and moves.size <= from.size

  spec kept = from.size - moves.size
  claim to.size == from.size and from[..kept] == to[moves.size..] and moves == to.reversed()[kept..]
}

// This goes by the shapes alone, since a game that's won on the way would refuse nothing more.
fn can_feed(game: Game, bends: [Bend]) -> Bool {
  spec made = after_feeding(game.span.bends, bends)
  claim result == makes(game.span.bends, bends, made, game.obstacles)

  var span = copy game.span
  for done, bend in bends {
    invariant span.bends == after_feeding(game.span.bends, bends[..done])
    invariant makes(span.bends, bends[done..], made, game.obstacles)
      == makes(game.span.bends, bends, made, game.obstacles)

    span = span.fed(bend)
    proof fits_if_clear(span, game.obstacles)
    if first_contact(span, game.obstacles) is not none { return false }
  }

  true
}
