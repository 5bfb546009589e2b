// The outline that a player has asked for, of a shape that reaches a parcel or the landing.
import ./replay
import ./session
import ./span { Point }

// A sketch is hidden once it has done its job, and comes back if that move is undone.
pub live sketch = if session.picked is some(picked) and is_wanted(picked.target) {
  session.picked
} else {
  none
}

fn is_wanted(target: Point) -> Bool {
  if replay.is_on { return false }
  game = session.game
  not game.is_won() and (target == game.landing or game.waiting.has(target))
}
