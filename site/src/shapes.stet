// Finds what has to be fed to make a shape.
import ./chart { Chart }
import ./contact { first_contact }
import ./game { Game }
import ./span { Bend, Span }

// A shape is direct if the bends that aren't in yet can be fed now, with none refused. It's blocked
// if other moves have to come first, and impossible if no moves make it.
pub type Prospect = direct | blocked | impossible

// `order` has a shape's bends as they're fed, so the tip's comes first.
pub data Recipe { order: List<Bend>, already_in: Int, prospect: Prospect }

// It makes use of as many of the bends that are already at the base as it can.
pub fn recipe_for(shape: Span, game: Game, chart: Chart) -> Recipe {
  order = shape.bends.reversed()
  for already_in in reverse 0..=order.size {
    is_head_start = game.span.bends[..already_in] == shape.bends[order.size - already_in..]
    if is_head_start and can_feed(game, order[already_in..]) {
      return Recipe { order, already_in, prospect: :direct }
    }
  }

  prospect: Prospect = if chart.leads(game.span, shape) { :blocked } else { :impossible }
  Recipe { order, already_in: 0, prospect }
}

// The shapes that can be fed straight away come first, and of those the quickest. The ones that
// can't be made come last.
pub fn quickest_first(shapes: [Span], game: Game, chart: Chart) -> List<Span> {
  shapes.sorted_by(shape => {
    recipe = recipe_for(shape, game, chart)
    (Int(recipe.prospect), -recipe.already_in)
  })
}

// This goes by the shapes alone, since a game that's won on the way would refuse nothing more.
fn can_feed(game: Game, bends: [Bend]) -> Bool {
  var span = copy game.span
  for bend in bends {
    span = span.fed(bend)
    if first_contact(span, game.obstacles) is not none { return false }
  }

  true
}
