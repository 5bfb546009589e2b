// Positions in the picture, where a segment is 100 long and y points down.
import ./span { Point, Span }

pub const segment_length = 100.0
const row_height = segment_length * 0.75.sqrt()

pub data Spot { x: F64, y: F64 }
pub Spot is vector

pub fn column(x: Int) -> F64 { F64(x) * segment_length / 2.0 }
pub fn row(y: Int) -> F64 { F64(-y) * row_height }
pub fn spot_of(point: Point) -> Spot { Spot { x: column(point.x), y: row(point.y) } }
pub fn spots_of(span: Span) -> List<Spot> { span.joints.map(joint => spot_of(joint)) }

pub fn nearest_point(spot: Spot) -> Point {
  Point { x: whole(spot.x / column(1)), y: whole(spot.y / row(1)) }
}

// The nearest point of the grid of triangles, in the nearest row.
pub fn nearest_corner(spot: Spot) -> Point {
  y = nearest_point(spot).y
  Point { x: y + 2 * whole((spot.x - column(y)) / column(2)), y }
}

fn whole(number: F64) -> Int {
  number.round().to_int() else panic("that's nowhere on a screen")
}

// Clockwise, as SVG measures a rotation.
pub fn Spot.degrees_to(self, other: Spot) -> F64 { (other.y - @y).atan2(other.x - @x).to_degrees() }

// Rounding first keeps a tiny negative number from being written as "-0.0".
fn short(number: F64) -> Text { (number.round_to(1) + 0.0).to_fixed(1) }

pub fn Spot.pair(self) -> Text { "{short(@x)},{short(@y)}" }
pub fn Spot.placed(self) -> Text { "translate({@pair()})" }
pub fn Spot.turned(self, degrees: F64) -> Text { "{@placed()} rotate({short(degrees)})" }

pub fn polyline(spots: [Spot]) -> Text { spots.map(spot => spot.pair()).join(" ") }

// The spot that's `distance` of the way along a line, where each of its stretches counts as 1.
pub fn along(line: [Spot], distance: F64) -> Spot {
  require line.size >= 2

  index = distance.floor().to_int_clamped(0, line.size - 2)
  line[index] + (line[index + 1] - line[index]) * (distance - F64(index)).clamp(0.0, 1.0)
}
