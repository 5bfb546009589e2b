import ./levels { levels }
import ./span { written }
import ./testing/model { collides, is_at, trace_span }

// Three segments, a parcel at (4, 2) and a mast that reaches up to (4, -1).
const creek = Level {
  name: "Creek",
  chapter: :morning,
  advice: "",
  start: written("^^^"),
  landing: Point { x: 6, y: 0 },
  water_row: -2,
  wire_row: 4,
  hazards: [Obstacle { kind: :mast, left: 4, right: 4, bottom: -2, top: -1 }],
  parcels: [Point { x: 4, y: 2 }],
  recording: written("--^---"),
}

fn after(moves: Literal) -> Game {
  var game = Game.start(creek) else panic("the level can't start")
  for bend in written(moves) { expect game.feed(bend) == :moved }
  game
}

test "a parcel is collected when the tip rests on it" {
  expect after("").waiting.size == 1
  expect after("-").waiting.size == 1
  expect after("--^").waiting.size == 1
  expect after("--^-").waiting.is_empty()
  expect after("v^").waiting.is_empty()
}

test "reaching the landing doesn't win while a parcel is waiting" {
  game = after("---")
  expect game.span.tip() == creek.landing and not game.is_won()
}

test "a refused move changes nothing, and says where the contact is" {
  var game = after("---")
  :refused(contact) = game.feed(:down) else panic("the move was allowed")
  expect contact.at == Point { x: 2, y: -2 }
  expect contact.culprit is :obstacle(Obstacle { kind: :water, .. })
  expect game == after("---")
}

test "a game that's won takes no more moves" {
  var game = after("--^---")
  expect game.is_won()
  expect game.feed(:up) == :already_won
  expect game.moves == written("--^---")
}

expect completes(creek, written("--^---"))
expect not completes(creek, written("--^--"))
expect not completes(creek, written("--^----"))
expect not completes(creek, written("---v^---"))
expect Game.start(Level { ..creek, start: written("v--") }) is none

test "any moves on any level go as the model says" (choice: u8, moves: List<Bend>) {
  level = levels[Int(choice) % levels.size]
  var game = Game.start(level) else panic("the level can't start")
  var bends = copy level.start, waiting = copy level.parcels
  for bend in moves {
    var tried = copy bends
    _ = tried.pop()
    tried.insert(0, bend)
    places = trace_span(tried)
    if collides(places, level) {
      expect game.feed(bend) is :refused(_)
    } else {
      expect game.feed(bend) == :moved
      bends = tried
      tip = places[places.size - 1]
      waiting.retain(parcel => not is_at(tip, F64(parcel.x), F64(parcel.y)))
      is_across = is_at(tip, F64(level.landing.x), F64(level.landing.y))
      expect game.is_won() == (is_across and waiting.is_empty())
    }

    expect game.span.bends == bends and game.waiting == waiting
    if game.is_won() { return }
  }
}
