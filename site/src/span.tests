fn corners(span: Span) -> List<(Int, Int)> { span.joints[1..].map(joint => (joint.x, joint.y)) }

expect corners(Span(written("---"))) == [(0, 0), (2, 0), (4, 0), (6, 0)]
expect corners(Span(written("^vv"))) == [(0, 0), (1, 1), (3, 1), (4, 0)]
expect corners(Span(written("v-^"))) == [(0, 0), (1, -1), (2, -2), (4, -2)]

test "five bends the same way close a ring with the tail" {
  expect Span(written("^^^^^")).tip() == anchor
  expect Span(written("vvvvv")).tip() == anchor
}

test "a move passes each bend one hinge outward" {
  expect Span(written("^-v^")).fed(:down).bends == written("v^-v")
  expect Span(written("^")).fed(:straight).bends == written("-")
}

test "the joints are where trigonometry puts them" (first: Bend, rest: List<Bend>) {
  span = Span([first] + rest)
  var x = 0.0, y = 0.0, degrees = 0.0
  for i, bend in span.bends {
    degrees += match bend {
      :up => 60.0
      :straight => 0.0
      :down => -60.0
    }

    x += degrees.to_radians().cos()
    y += degrees.to_radians().sin()
    expect (F64(span.joints[i + 2].x) / 2.0 - x).abs() < 0.001
    expect (F64(span.joints[i + 2].y) * 0.75.sqrt() - y).abs() < 0.001
  }
}

expect read_bends("^-v") == some([:up, :straight, :down])
expect read_bends("^x") is none
