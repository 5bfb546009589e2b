// The rules look for contact only at grid points. These lemmas prove that's enough: a span that
// passes them touches nothing anywhere along its length, and one that fails them does touch.
import ./contact { Contact, Obstacle, is_clear, is_real, misses }
import ./span { Point, Span, is_corner }

// The place that's `part` out of `whole` of the way along a segment.
data Place { from: Point, to: Point, part: Int, whole: Int }

spec fn is_valid(place: Place) -> Bool { 0 <= place.part <= place.whole and place.whole > 0 }

// A place's coordinates are multiplied by `whole`, which keeps them exact.
spec fn x_of(place: Place) -> Int {
  place.from.x * place.whole + (place.to.x - place.from.x) * place.part
}

spec fn y_of(place: Place) -> Int {
  place.from.y * place.whole + (place.to.y - place.from.y) * place.part
}

spec fn is_on(place: Place, span: Span, segment: Int) -> Bool {
  0 <= segment <= span.bends.size
    and is_valid(place)
    and place.from == span.joints[segment]
    and place.to == span.joints[segment + 1]
}

spec fn is_inside(place: Place, obstacle: Obstacle) -> Bool {
  obstacle.left * place.whole <= x_of(place) <= obstacle.right * place.whole
    and obstacle.bottom * place.whole <= y_of(place) <= obstacle.top * place.whole
}

spec fn coincide(a: Place, b: Place) -> Bool {
  a.whole == b.whole and x_of(a) == x_of(b) and y_of(a) == y_of(b)
}

// No place on a clear span is inside an obstacle, or on its edge.
pub proof fn clears_obstacles(span: Span, obstacles: [Obstacle], segment: Int, place: Place) {
  require is_clear(span, obstacles) and is_on(place, span, segment)
  claim every obstacle in obstacles { not is_inside(place, obstacle) }

  prove every obstacle in obstacles { not is_inside(place, obstacle) } by {
    side_clears(place, obstacle)
  }
}

// Two segments of a clear span share no place, except for the hinge between neighbors.
pub proof fn clears_itself(span: Span, obstacles: [Obstacle], i: Int, j: Int, a: Place, b: Place) {
  require is_clear(span, obstacles) and i < j and is_on(a, span, i) and is_on(b, span, j)
  require coincide(a, b)
  claim j == i + 1 and a.part == a.whole and b.part == 0

  meet_at_corners(a, b)
}

// Whether the contact is at this place on a segment, and so is its culprit.
spec fn is_touch(contact: Contact, span: Span, segment: Int, halves: Int) -> Bool {
  require 0 <= segment <= span.bends.size and 0 <= halves <= 2

  place = Place { from: span.joints[segment], to: span.joints[segment + 1], part: halves, whole: 2 }
  x_of(place) == 2 * contact.at.x and y_of(place) == 2 * contact.at.y and match contact.culprit {
    :itself => halves == 2 and span.joints[..=segment].has(contact.at)
    :obstacle(obstacle) => is_inside(place, obstacle)
  }
}

// A contact is on the span, and also in its obstacle or on an earlier joint. This doesn't rely on
// `midway` or `covers`, so a slip in those can't refuse a shape that touches nothing.
pub proof fn contact_is_a_touch(contact: Contact, span: Span, obstacles: [Obstacle]) {
  require is_real(contact, span, obstacles)
  claim any segment in 0..=span.bends.size {
    is_touch(contact, span, segment, 0)
      or is_touch(contact, span, segment, 1)
      or is_touch(contact, span, segment, 2)
  }
}

spec fn is_on_grid(place: Place) -> Bool {
  (across, up) = ((place.to.x - place.from.x).abs(), (place.to.y - place.from.y).abs())
  is_valid(place) and is_corner(place.from) and (up == 0 or up == 1) and across + up == 2
}

// A side of the grid's triangles can't enter a rectangle between its grid points.
proof fn side_clears(place: Place, obstacle: Obstacle) {
  require is_on_grid(place) and misses(place.from, place.to, obstacle)
  claim not is_inside(place, obstacle)
}

// Two different sides of the grid's triangles can meet only at a corner.
proof fn meet_at_corners(a: Place, b: Place) {
  require is_on_grid(a) and is_on_grid(b) and coincide(a, b)
  require b.from != a.from and b.to != a.from and b.to != a.to
  claim a.to == b.from and a.part == a.whole and b.part == 0

  // The sides must begin close together, which leaves only a few ways for them to lie.
  spec (across, up) = (b.from.x - a.from.x, b.from.y - a.from.y)
  prove -4 <= across <= 4
  prove -2 <= up <= 2
}
