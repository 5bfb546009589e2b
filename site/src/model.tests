// Compares the game with a plain model that uses angles and distances, and knows nothing of the
// grid.
import ./contact { Obstacle }
import ./game { Game }
import ./level { Level }
import ./levels { levels }
import ./span { Bend }

const samples_a_segment = 8

// Places along the span, from the anchor to the tip, in the same units as a level's points.
fn trace_span(bends: [Bend]) -> List<(F64, F64)> {
  var places: List<(F64, F64)> = [(-2.0, 0.0)]
  var x = -2.0, y = 0.0, degrees = 0.0
  for bend in [Bend.straight] + bends {
    degrees += match bend {
      :up => 60.0
      :straight => 0.0
      :down => -60.0
    }

    for _ in 0..samples_a_segment {
      x += 2.0 * degrees.to_radians().cos() / F64(samples_a_segment)
      y += degrees.to_radians().sin() / 0.75.sqrt() / F64(samples_a_segment)
      places.push((x, y))
    }
  }

  places
}

fn is_at(place: (F64, F64), x: F64, y: F64) -> Bool { (place.0 - x).hypot(place.1 - y) < 0.01 }

fn is_within(place: (F64, F64), obstacle: Obstacle) -> Bool {
  F64(obstacle.left) - 0.01 < place.0 < F64(obstacle.right) + 0.01
    and F64(obstacle.bottom) - 0.01 < place.1 < F64(obstacle.top) + 0.01
}

fn collides(places: [(F64, F64)], level: Level) -> Bool {
  obstacles = level.obstacles()
  for i, place in places {
    if obstacles.any(obstacle => is_within(place, obstacle)) { return true }
    if places[..i].any(earlier => is_at(earlier, place.0, place.1)) { return true }
  }

  false
}

test "any moves on any level go as the model says" (choice: u8, moves: List<Bend>) {
  level = levels[Int(choice) % levels.size]
  var game = Game.start(level) else panic("the level can't start")
  var bends = copy level.start, waiting = copy level.parcels
  for bend in moves {
    var tried = copy bends
    _ = tried.pop()
    tried.insert(0, bend)
    places = trace_span(tried)
    if collides(places, level) {
      expect game.feed(bend) is :refused(_)
    } else {
      expect game.feed(bend) == :moved
      bends = tried
      tip = places[places.size - 1]
      waiting.retain(parcel => not is_at(tip, F64(parcel.x), F64(parcel.y)))
      is_across = is_at(tip, F64(level.landing.x), F64(level.landing.y))
      expect game.is_won() == (is_across and waiting.is_empty())
    }

    expect game.span.bends == bends and game.waiting == waiting
    if game.is_won() { return }
  }
}
