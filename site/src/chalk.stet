// The outline that a player has asked for, of a shape that reaches a parcel or the landing.
import ./replay
import ./session
import ./shapes { quickest_first }
import ./span { Point, Span }

pub data Sketch { target: Point, shapes: List<Span>, chosen: Int = 0 }

pub fn Sketch.shape(self) -> Span { @shapes[@chosen] }

var picked: Sketch? = none

// A sketch is hidden once it has done its job, and comes back if that move is undone.
pub live sketch = if @picked is some(picked) and is_wanted(picked.target) { @picked } else { none }

fn is_wanted(target: Point) -> Bool {
  if replay.is_on { return false }
  game = session.game
  not game.is_won() and (target == game.landing or game.waiting.has(target))
}

// Picking the same target again moves on to its next shape.
pub fn pick(target: Point) {
  if edit @picked is some(sketch) and sketch.target == target {
    sketch.chosen = (sketch.chosen + 1) % sketch.shapes.size
  } else {
    // The chart begins at the level's start, so the list still holds after an Undo.
    shapes = session.chart.shapes_reaching(target)
    @picked = Sketch { target, shapes: quickest_first(shapes, session.game, session.chart) }
  }
}

pub fn rub_out() { @picked = none }
