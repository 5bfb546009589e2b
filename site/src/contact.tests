import ./levels { levels }
import ./span { base, written }
import ./testing/model { all_shapes, collides, trace_span }

fn mast(x: Int, top: Int) -> Obstacle {
  Obstacle { kind: :mast, left: x, right: x, bottom: -3, top }
}

fn touched_at(bends: Literal, obstacles: [Obstacle]) -> (Int, Int)? {
  first_contact(Span(written(bends)), obstacles).map(contact => (contact.at.x, contact.at.y))
}

test "a mast stops a span at a joint, and also between two joints" {
  expect touched_at("---", [mast(4, 0)]) == some((4, 0))
  expect touched_at("---", [mast(3, 0)]) == some((3, 0))
  expect touched_at("---", [mast(3, 2)]) == some((3, 0))
}

test "a span may pass over a mast, or stop short of it" {
  expect touched_at("---", [mast(3, -1)]) is none
  expect touched_at("^vv", [mast(2, 0)]) is none
  expect touched_at("---", [mast(7, 3)]) is none
}

test "of two contacts, the one nearer the base is reported" {
  expect touched_at("---", [mast(5, 0), mast(2, 0)]) == some((2, 0))
}

test "a span that curls back onto one of its joints touches itself" {
  expect touched_at("^^^^-", []) is none
  expect touched_at("^^^^^", []) == some((-2, 0))
  expect first_contact(Span(written("-^^^^^")), []) == Contact { at: base, culprit: :itself }
  expect touched_at("--vvvvv", []) == some((2, 0))
}

test "on every level, every shape touches something just when the model says so" {
  level = levels[each(0..levels.size)]
  obstacles = level.obstacles()
  for bends in all_shapes(level.start.size) {
    touches = first_contact(Span(bends), obstacles) is not none
    expect touches == collides(trace_span(bends), level)
  }
}
