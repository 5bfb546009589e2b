import ./span { written }
import ./spot { spots_of }

test "a span at rest is drawn where the rules have it" (first: Bend, rest: List<Bend>) {
  span = Span([first] + rest)
  drawn = resting(span).joints()
  expect drawn.size == span.joints.size
  for i, spot in spots_of(span) {
    expect (spot.x - drawn[i].x).hypot(spot.y - drawn[i].y) < 0.01
  }
}

test "feeding carries every bead one segment outward" {
  before = Span(written("^v"))
  swing = feeding(resting(before), before, :straight)
  expect swing.pose_at(0.0) == Pose { angles: [60.0, -60.0], beads: written("-^v"), shift: 0.0 }
  expect swing.pose_at(999.0) == Pose { angles: [0.0, 60.0], beads: written("-^v"), shift: 1.0 }
}

test "withdrawing retraces a feed" {
  before = Span(written("^v"))
  forward = feeding(resting(before), before, :down)
  backward = withdrawing(forward.to, before, :down)
  expect backward.from == forward.to and backward.to == forward.from
}
