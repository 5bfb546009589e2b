// The level that's open, with its chart, the player's game, what Undo brings back and the sketch.
// They're one value so that no handler can mix up two levels.
import ./chart { Chart, stays_on_chart }
import ./contact { is_real }
import ./game { Game, Outcome, opening }
import ./playable { Playable }
import ./shapes { Recipe, has_impossible_last, has_quickest_first, quickest_first, recipe_for }
import ./span { Bend, Point, Span }
import ./winning { bends_decide_joints, ends_in_a_win, lead_one_way, leads_to, one_move_further }

// Past this, the oldest step is forgotten.
const most_undos = 1000

// The shapes that reach a parcel or the landing, of which one is shown.
pub type Sketch {
  pub readonly target: Point,
  pub readonly shapes: List<Span>,
  pub readonly chosen: Int = 0,
}
  claim 0 <= @chosen < @shapes.size and every shape in @shapes { shape.tip() == @target }

pub fn Sketch.shape(self) -> Span { @shapes[@chosen] }

pub type Attempt {
  pub readonly playable: Playable,
  pub readonly start: Game,
  chart: Frozen<Chart>,
  pub readonly game: Game,
  // What Undo brings back, with the latest at the end.
  pub readonly earlier: List<Game> = [],
  pub readonly sketch: Sketch? = none,
}
  claim @start.position() == opening(@playable.level)
  claim @start.moves.is_empty() and is_played_from(@start, @start, @chart.value)
  claim is_played_from(@start, @game, @chart.value)
  claim every game in @earlier { is_played_from(@start, game, @chart.value) }
  claim if @sketch is some(sketch) {
    every shape in sketch.shapes { @chart.has(shape) }
  }
  // A sketch leaves out no shape that reaches its target.
  claim if @sketch is some(sketch) {
    every shape: Span {
      if @chart.has(shape) and shape.tip() == sketch.target { sketch.shapes.has(shape) }
    }
  }

// The game is just where its moves lead from the start, and is on the chart.
spec fn is_played_from(start: Game, game: Game, chart: Chart) -> Bool {
  leads_to(start.position(), game.moves, game.position()) and chart.is_for(game)
}

pub fn Attempt.new(playable: Playable) -> Attempt {
  claim result.playable == playable
    and result.game == result.start
    and result.earlier.is_empty()
    and result.sketch is none

  start =
    Game.start(playable.level) else panic("every level is proved to have a recording, so it starts")
  Attempt { playable, start, chart: Frozen.of(Chart(start)), game: start }
}

pub fn Attempt.is_try(self) -> Bool { @playable.origin is :draft }

// Plays saved moves again, so that they can't put the span anywhere that the rules wouldn't.
pub fn Attempt.resumed(playable: Playable, moves: [Bend]) -> Attempt {
  claim result.playable == playable and result.sketch is none
  claim result.game.moves == opening(playable.level).allowed_part(moves)
  claim undoes_each_move(result.earlier, result.game.moves)

  var attempt = Attempt(playable)
  for done, bend in moves {
    invariant attempt.game.moves + attempt.game.position().allowed_part(moves[done..])
      == opening(playable.level).allowed_part(moves)

    if attempt.feed(bend) != :moved { break }
  }

  attempt
}

// Undo takes these moves back one at a time, as far as its limit, and brings back nothing else.
pub spec fn undoes_each_move(earlier: [Game], moves: [Bend]) -> Bool {
  earlier.size == min(moves.size, 1000)
    and every i, game in earlier { game.moves == moves[..moves.size - earlier.size + i] }
}

// The history after a step, which has `game` to come back to.
spec fn remembering(earlier: [Game], game: Game) -> [Game] {
  (if earlier.size < 1000 { earlier } else { earlier[1..] }) + [game]
}

fn remember(edit earlier: List<Game>, take game: Game) {
  if earlier.size >= most_undos { earlier.remove(0) }
  earlier.push(game)
}

pub fn Attempt.feed(edit self, bend: Bend) -> Outcome {
  spec was = old self
  claim (result is :moved) == was.game.position().allows(bend)
  claim if result is :moved {
    @game.moves == was.game.moves + [bend]
      and @game.position() == was.game.position().after(bend)
      and @earlier == remembering(was.earlier, was.game)
  }

  claim if result is :refused(contact) {
    is_real(contact, was.game.span.fed(bend), @game.obstacles)
  }

  claim (result is :already_won) == was.game.position().is_won()
  claim if result is not :moved { identical(self, was) }
  claim @playable == was.playable and @sketch == was.sketch

  before = copy @game
  outcome = @game.feed(bend)
  if outcome is :moved {
    proof one_move_further(@start.position(), before.moves, before.position(), bend)
    proof stays_on_chart(@chart.value, before.span, bend, @game.span)
    remember(edit @earlier, before)
  }

  outcome
}

// Returns false if there's nothing to undo.
pub fn Attempt.undo(edit self) -> Bool {
  spec was = old self
  claim result == not was.earlier.is_empty()
  claim if result { @earlier + [@game] == was.earlier } else { identical(self, was) }
  claim @playable == was.playable and @sketch == was.sketch

  @game = @earlier.pop() else return false
  true
}

// Returns false if no move has been made. Undo brings back the game, in case this was a slip.
pub fn Attempt.restart(edit self) -> Bool {
  spec was = old self
  claim result == not was.game.moves.is_empty()
  claim if result {
    @game == @start and @earlier == remembering(was.earlier, was.game)
  } else {
    identical(self, was)
  }

  claim @playable == was.playable and @sketch == was.sketch

  if @game.moves.is_empty() { return false }
  remember(edit @earlier, replace(edit @game, @start))
  true
}

pub fn Attempt.can_be_won(self) -> Bool {
  claim result == @game.position().can_be_won()

  @chart.can_be_won(@game)
}

// Picking the same target again moves on to its next shape.
pub fn Attempt.pick(edit self, target: Point) {
  claim identical(self, Attempt { ..old self, sketch: @sketch })
  claim if @sketch is some(sketch) { sketch.target == target }
  claim if old @sketch is some(before) and before.target == target {
    @sketch is some(sketch)
      and sketch.shapes == before.shapes
      and sketch.chosen == (before.chosen + 1) % before.shapes.size
  } else {
    if @sketch is some(sketch) {
      sketch.chosen == 0
        and has_quickest_first(sketch.shapes, @game)
        and has_impossible_last(sketch.shapes, @game)
    }
  }

  // There's a sketch if any shape on the chart reaches the target.
  claim every shape: Span {
    if @chart.has(shape) and shape.tip() == target { @sketch is not none }
  }

  if edit @sketch is some(sketch) and sketch.target == target {
    sketch.chosen = (sketch.chosen + 1) % sketch.shapes.size
  } else {
    // The chart begins at the level's start, so the list still holds after an Undo.
    shapes = quickest_first(@chart.shapes_reaching(target), @game, @chart.value)
    @sketch = if shapes.is_empty() { none } else { Sketch { target, shapes } }
  }
}

pub fn Attempt.rub_out(edit self) {
  claim identical(self, Attempt { ..old self, sketch: none })

  @sketch = none
}

// How to make the shape that's sketched.
pub fn Attempt.recipe(self) -> Recipe? {
  claim if @sketch is some(sketch) {
    result is some(recipe) and recipe.is_true_of(sketch.shapes[sketch.chosen], @game)
  }

  sketch = try @sketch
  recipe_for(sketch.shape(), @game, @chart.value)
}

// However it was undone and restarted, a game that's won has counted moves that do win its level.
pub proof fn wins_are_earned(attempt: Attempt) {
  require attempt.game.is_won()
  claim opening(attempt.playable.level).is_won_by(attempt.game.moves)

  ends_in_a_win(attempt.start.position(), attempt.game.moves, attempt.game.position())
}

// A level and its counted moves decide the whole game, so they're all that has to be saved.
pub proof fn moves_decide_the_game(a: Attempt, b: Attempt) {
  require a.playable == b.playable and a.game.moves == b.game.moves
  claim a.game == b.game

  lead_one_way(a.start.position(), a.game.moves, a.game.position(), b.game.position())
  bends_decide_joints(a.game.span, b.game.span)
}
