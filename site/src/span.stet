// The span: a fixed tail, and then a chain of equal segments with a hinge at the inner end of each.
//
// A bend turns a sixth of a circle, so every joint rests on a grid of triangles. That lets the
// rules use whole numbers, and no contact ever depends on rounding.

import json { Json }

// `turn` is in sixths of a circle, counterclockwise.
pub table Bend | turn: Int | label: Str {
  up           | 1         | "Up"
  straight     | 0         | "Straight"
  down         | -1        | "Down"
}

pub Bend is Json

// x counts half segments toward the far bank, and y counts the grid's rows upward.
pub data Point { x: Int, y: Int }
pub Point is Json

// With a real minus sign.
pub fn signed(number: Int) -> Text { "{number}".replace("-", "−") }

// The column and the row, as a player reads them.
pub fn Point.label(self) -> Text { "{signed(@x)}, {signed(@y)}" }

// The tail runs from the anchor to the base, where the first hinge is.
pub const anchor = Point { x: -2, y: 0 }
pub const base = Point { x: 0, y: 0 }

// Every other point of a row is a corner of the triangles.
pub spec fn is_corner(point: Point) -> Bool { (point.x + point.y) % 2 == 0 }

// How far a segment reaches, if the hinges up to it have turned by `heading` in all.
pub fn stride(heading: Int) -> Point {
  // It's 2 columns long, since a row's height is a column's width times the square root of 3.
  claim result.x * result.x + 3 * result.y * result.y == 4

  match heading.floor_mod(6) {
    0 => Point { x: 2, y: 0 }
    1 => Point { x: 1, y: 1 }
    2 => Point { x: -1, y: 1 }
    3 => Point { x: -2, y: 0 }
    4 => Point { x: -1, y: -1 }
    else => Point { x: 1, y: -1 }
  }
}

// Whether `to` is `from` rotated 60° counterclockwise, allowing for the height of a row.
spec fn is_a_sixth_on(from: Point, to: Point) -> Bool {
  2 * to.x == from.x - 3 * from.y and 2 * to.y == from.x + from.y
}

// The tail points at the far bank, and Up and Down are real turns of 60° to either side.
pub proof fn bends_turn_a_sixth(heading: i32) {
  claim stride(0) == Point { x: 2, y: 0 } and Bend.straight.turn == 0
  claim is_a_sixth_on(stride(heading), stride(heading + Bend.up.turn))
  claim is_a_sixth_on(stride(heading + Bend.down.turn), stride(heading))
}

pub spec fn is_stride(from: Point, to: Point, heading: Int) -> Bool {
  to.x == from.x + stride(heading).x and to.y == from.y + stride(heading).y
}

// Segment i runs from joint i to joint i + 1, so segment 0 is the tail. Hinge i is at joint i + 1.
pub type Span { pub readonly bends: List<Bend>, pub readonly joints: List<Point> }
  claim @bends.size >= 1 and @joints.size == @bends.size + 2 and @joints[0] == anchor
  claim every i in 0..=@bends.size {
    is_stride(@joints[i], @joints[i + 1], @bends[..i].sum(bend => bend.turn))
  }
  claim every joint in @joints { is_corner(joint) }

pub fn Span.new(bends: [Bend]) -> Span {
  require bends.size >= 1
  claim result.bends == bends

  var joints: List<Point> = [anchor, base]
  var heading = 0
  for i, bend in bends {
    heading += bend.turn
    step = stride(heading)
    joints.push(Point { x: joints[i + 1].x + step.x, y: joints[i + 1].y + step.y })
  }

  Span { bends, joints }
}

// A joint is no further from the base than the segments between them are long.
pub proof fn is_within_reach(span: Span, joint: Int) {
  require 1 <= joint < span.joints.size
  claim span.joints[joint].x.abs() <= 2 * (joint - 1) and span.joints[joint].y.abs() <= joint - 1

  if joint > 1 { is_within_reach(span, joint - 1) }
}

pub fn Span.tip(self) -> Point {
  claim result == @joints.last()

  @joints[@bends.size + 1]
}

// The span after one move. The bend that was in the last hinge falls off the tip.
pub fn Span.fed(self, bend: Bend) -> Span {
  claim result.bends.size == @bends.size and result.bends[0] == bend
  claim every hinge in 1..@bends.size { result.bends[hinge] == @bends[hinge - 1] }

  var bends: List<Bend> = [bend]
  bends.extend(@bends[..@bends.size - 1])
  Span(bends)
}

// Reads bends that are written as "^" for up, "-" for straight and "v" for down.
pub fn read_bends(text: Str) -> List<Bend>? {
  var bends = List<Bend>()
  for mark in text.bytes {
    bends.push(match mark {
      '^' => :up
      '-' => :straight
      'v' => :down
      else => return none
    })
  }

  bends
}

// Bends that are written in the source, where a wrong mark is a bug.
pub fn written(text: Literal) -> List<Bend> { read_bends(text) else panic("that isn't a bend") }
