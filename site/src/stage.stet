// The picture of the level that's being played.
import ./caterpillar { Caterpillar }
import ./level { Level, tower_edge }
import ./session
import ./spot { column, row, spots_of }

// The box holds every shape that the span can rest in. The scenery runs on outside it.
pub fn view_box(level: Level) -> Text {
  (left, right) = (column(tower_edge) - 95.0, column(level.landing.x) + 245.0)
  (top, bottom) = (row(level.wire_row) - 70.0, row(level.water_row) + 70.0)
  "{left} {top.round()} {right - left} {(bottom - top).round()}"
}

pub view Stage() {
  <svg class="stage" viewBox={view_box(session.level)} role="group" aria-label="The bridge">
    <Caterpillar joints={spots_of(session.game.span)} beads={session.game.span.bends}/>
  </svg>
}
