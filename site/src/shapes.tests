import ./chart { Chart }
import ./levels { levels }
import ./span { Point, written }
import ./testing/survey { makeable_from, survey_of }

fn start(index: Int) -> Game {
  Game.start(levels[index]) else panic("the level can't start")
}

test "three shapes of three segments reach a point, and the quickest comes first" {
  (game, chart) = (start(1), Chart(start(1)))
  shapes = quickest_first(chart.shapes_reaching(Point { x: 4, y: 2 }).reversed(), game, chart)
  expect shapes.map(shape => shape.bends) == [written("^v^"), written("^-v"), written("-^-")]
}

test "bends that are already at the base needn't be fed again" {
  // The span begins as "^^v", so its first bend is the one that "^v^" needs at its tip.
  (game, chart) = (start(1), Chart(start(1)))
  recipe = recipe_for(Span(written("^v^")), game, chart)
  expect recipe == Recipe { order: written("^v^"), already_in: 1, prospect: :direct }
  expect recipe_for(Span(written("^-v")), game, chart).order == written("v-^")
  expect recipe_for(Span(written("^^v")), game, chart).already_in == 3
}

test "a recipe makes its shape exactly when it's called direct" {
  index = each(0..levels.size)
  chart = Chart(start(index))
  for target in levels[index].parcels + [levels[index].landing] {
    shapes = chart.shapes_reaching(target)
    expect not shapes.is_empty()
    for shape in shapes {
      var game = start(index)
      recipe = recipe_for(shape, game, chart)
      outcomes = recipe.order[recipe.already_in..].map(bend => game.feed(bend))
      expect (recipe.prospect == :direct) == outcomes.all(outcome => outcome == :moved)
      if recipe.prospect == :direct { expect game.span == shape and game.span.tip() == target }
    }
  }
}

test "from every position, the bends that a sketch says to feed are allowed, and make its shape" {
  index = each(0..levels.size)
  chart = Chart(start(index))
  for game in survey_of(start(index)).games {
    for shape in (game.waiting + [game.landing]).flat_map(target => chart.shapes_reaching(target)) {
      recipe = recipe_for(shape, game, chart)
      var span = copy game.span, is_refused = false
      for bend in recipe.order[recipe.already_in..] {
        span = span.fed(bend)
        if first_contact(span, game.obstacles) is not none { is_refused = true }
      }

      expect span == shape and (recipe.prospect == :direct) == not is_refused
    }
  }
}

test "from every shape, a recipe is impossible just when no moves make it, and those come last" {
  index = each(0..levels.size)
  chart = Chart(start(index))
  var tried = Set<List<Bend>>()
  for game in survey_of(start(index)).games {
    if tried.has(game.span.bends) { continue }
    tried.add(game.span.bends)
    makeable = makeable_from(game)
    for target in levels[index].parcels + [levels[index].landing] {
      shapes = chart.shapes_reaching(target)
      listed = quickest_first(shapes, game, chart)
      expect listed.size == shapes.size and shapes.all(shape => listed.has(shape))
      possible = shapes.count(shape => makeable.has(shape.bends))
      for place, shape in listed {
        expect makeable.has(shape.bends) == (place < possible)
        expect (recipe_for(shape, game, chart).prospect == :impossible) == (place >= possible)
      }
    }
  }
}

// The snail walks across at the end, and can't hang upside down.
test "a span that reaches the landing never doubles back" {
  index = each(0..levels.size)
  for shape in Chart(start(index)).shapes_reaching(levels[index].landing) {
    for i in 1..shape.joints.size { expect shape.joints[i].x > shape.joints[i - 1].x }
  }
}
