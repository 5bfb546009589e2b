// Finds where a resting span touches itself or an obstacle.
import ./span { Point, Span }

pub table Kind | phrase: Str {
  water        | "the water"
  bank         | "the bank"
  tower        | "the tower"
  wire         | "the wire"
  mast         | "a mast"
  rock         | "a rock"
  lantern      | "a lantern"
  airship      | "an airship"
}

// A rectangle on the grid, with its edges. A mast is one that has no width.
pub data Obstacle { kind: Kind, left: Int, right: Int, bottom: Int, top: Int }

pub fn Obstacle.covers(self, point: Point) -> Bool {
  @left <= point.x <= @right and @bottom <= point.y <= @top
}

pub type Culprit = itself | obstacle(Obstacle)
pub data Contact { at: Point, culprit: Culprit }

// A level segment passes over one grid point between its joints, where a mast may stand. A sloping
// one passes over none, so this gives its end.
pub fn midway(from: Point, to: Point) -> Point {
  if from.y == to.y { Point { x: (from.x + to.x) / 2, y: to.y } } else { to }
}

pub spec fn misses(from: Point, to: Point, obstacle: Obstacle) -> Bool {
  is_between = from.y == to.y
    and obstacle.left <= (from.x + to.x) / 2 <= obstacle.right
    and obstacle.bottom <= to.y <= obstacle.top
  not obstacle.covers(from) and not is_between and not obstacle.covers(to)
}

pub spec fn keeps_off(span: Span, obstacle: Obstacle) -> Bool {
  every i in 0..=span.bends.size { misses(span.joints[i], span.joints[i + 1], obstacle) }
}

// This looks only at grid points. clearance.stet proves that nothing can touch between them.
pub spec fn is_clear(span: Span, obstacles: [Obstacle]) -> Bool {
  every i in 0..=span.bends.size {
    (every earlier in 0..=i { span.joints[earlier] != span.joints[i + 1] })
      and (every obstacle in obstacles { misses(span.joints[i], span.joints[i + 1], obstacle) })
  }
}

// Whether the span really does touch the culprit at the contact's point.
pub spec fn is_real(contact: Contact, span: Span, obstacles: [Obstacle]) -> Bool {
  any i in 0..=span.bends.size {
    (from, to) = (span.joints[i], span.joints[i + 1])
    match contact.culprit {
      :itself => contact.at == to and span.joints[..i + 1].has(to)
      :obstacle(obstacle) => obstacles.has(obstacle)
        and obstacle.covers(contact.at)
        and (contact.at == from or contact.at == midway(from, to) or contact.at == to)
    }
  }
}

// The contact that's nearest to the base, along the span.
pub fn first_contact(span: Span, obstacles: [Obstacle]) -> Contact? {
  claim (result is none) == is_clear(span, obstacles)
  claim if result is some(contact) { is_real(contact, span, obstacles) }

  for i in 0..=span.bends.size {
    (from, to) = (span.joints[i], span.joints[i + 1])
    if strike(from, obstacles) is some(contact) { return contact }
    if strike(midway(from, to), obstacles) is some(contact) { return contact }
    if strike(to, obstacles) is some(contact) { return contact }
    if span.joints[..i + 1].has(to) { return Contact { at: to, culprit: :itself } }
  }

  none
}

// Whether the span touches this obstacle anywhere, whatever else it touches first.
pub fn touches(span: Span, obstacle: Obstacle) -> Bool {
  claim result == not keeps_off(span, obstacle)

  for i in 0..=span.bends.size {
    (from, to) = (span.joints[i], span.joints[i + 1])
    if obstacle.covers(from) or obstacle.covers(midway(from, to)) or obstacle.covers(to) {
      return true
    }
  }

  false
}

fn strike(point: Point, obstacles: [Obstacle]) -> Contact? {
  obstacle = try obstacles.first_where(obstacle => obstacle.covers(point))
  Contact { at: point, culprit: :obstacle(obstacle) }
}
