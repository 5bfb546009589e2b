// A plain model of the span that uses angles and distances, and knows nothing of the grid. It has
// its own idea of where the surroundings are.
import ../contact { Obstacle }
import ../level { Level }
import ../span { Bend }

const samples_a_segment = 8

// Places along the span, from the anchor to the tip, in the same units as a level's points.
pub fn trace_span(bends: [Bend]) -> List<(F64, F64)> {
  var places: List<(F64, F64)> = [(-2.0, 0.0)]
  var x = -2.0, y = 0.0, degrees = 0.0
  for bend in [Bend.straight] + bends {
    degrees += match bend {
      :up => 60.0
      :straight => 0.0
      :down => -60.0
    }

    for _ in 0..samples_a_segment {
      x += 2.0 * degrees.to_radians().cos() / F64(samples_a_segment)
      y += degrees.to_radians().sin() / 0.75.sqrt() / F64(samples_a_segment)
      places.push((x, y))
    }
  }

  places
}

pub fn is_at(place: (F64, F64), x: F64, y: F64) -> Bool { (place.0 - x).hypot(place.1 - y) < 0.01 }

fn is_within(place: (F64, F64), obstacle: Obstacle) -> Bool {
  F64(obstacle.left) - 0.01 < place.0 < F64(obstacle.right) + 0.01
    and F64(obstacle.bottom) - 0.01 < place.1 < F64(obstacle.top) + 0.01
}

fn is_in_scenery(place: (F64, F64), level: Level) -> Bool {
  (x, y) = place
  is_water = y < F64(level.water_row) + 0.01
  is_wire = y > F64(level.wire_row) - 0.01
  is_tower = x < -5.99
  is_near_bank = x < -0.99 and y < -0.99
  is_far_bank = x > F64(level.landing.x) + 0.99 and y < F64(level.landing.y) + 0.01
  is_water or is_wire or is_tower or is_near_bank or is_far_bank
}

pub fn collides(places: [(F64, F64)], level: Level) -> Bool {
  for i, place in places {
    if is_in_scenery(place, level) { return true }
    if level.hazards.any(hazard => is_within(place, hazard)) { return true }
    if places[..i].any(earlier => is_at(earlier, place.0, place.1)) { return true }
  }

  false
}

pub fn all_shapes(hinges: Int) -> List<List<Bend>> {
  if hinges == 0 { return [[]] }
  all_shapes(hinges - 1).flat_map(rest => Bend.all.map(bend => [bend] + rest))
}
