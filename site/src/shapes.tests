import ./chart { Chart }
import ./levels { levels }
import ./span { Point, written }
import ./survey { survey_of }

fn start(index: Int) -> Game {
  Game.start(levels[index]) else panic("the level can't start")
}

test "three shapes of three segments reach a point, and the quickest comes first" {
  shapes =
    quickest_first(Chart(start(1)).shapes_reaching(Point { x: 4, y: 2 }).reversed(), start(1))
  expect shapes.map(shape => shape.bends) == [written("^v^"), written("^-v"), written("-^-")]
}

test "bends that are already at the base needn't be fed again" {
  // The span begins as "^^v", so its first bend is the one that "^v^" needs at its tip.
  recipe = recipe_for(Span(written("^v^")), start(1))
  expect recipe == Recipe { order: written("^v^"), already_in: 1, is_direct: true }
  expect recipe_for(Span(written("^-v")), start(1)).order == written("v-^")
  expect recipe_for(Span(written("^^v")), start(1)).already_in == 3
}

test "a recipe makes its shape exactly when it's called direct" {
  index = each(0..levels.size)
  for target in levels[index].parcels + [levels[index].landing] {
    shapes = Chart(start(index)).shapes_reaching(target)
    expect not shapes.is_empty()
    for shape in shapes {
      var game = start(index)
      recipe = recipe_for(shape, game)
      outcomes = recipe.order[recipe.already_in..].map(bend => game.feed(bend))
      expect recipe.is_direct == outcomes.all(outcome => outcome == :moved)
      if recipe.is_direct { expect game.span == shape and game.span.tip() == target }
    }
  }
}

test "from every position, the bends that a sketch says to feed are allowed, and make its shape" {
  index = each(0..levels.size)
  chart = Chart(start(index))
  for game in survey_of(start(index)).games {
    for shape in (game.waiting + [game.landing]).flat_map(target => chart.shapes_reaching(target)) {
      recipe = recipe_for(shape, game)
      var span = copy game.span, is_refused = false
      for bend in recipe.order[recipe.already_in..] {
        span = span.fed(bend)
        if first_contact(span, game.obstacles) is not none { is_refused = true }
      }

      expect span == shape and recipe.is_direct == not is_refused
    }
  }
}

// The snail walks across at the end, and can't hang upside down.
test "a span that reaches the landing never doubles back" {
  index = each(0..levels.size)
  for shape in Chart(start(index)).shapes_reaching(levels[index].landing) {
    for i in 1..shape.joints.size { expect shape.joints[i].x > shape.joints[i - 1].x }
  }
}
