// A level: a gap to cross, what stands in it, and what's waiting to be collected.
import json { Json }
import ./contact { Kind, Obstacle, is_clear }
import ./span { Bend, Point, Span, is_within_reach }

// The tower on the near bank stops a span that curls a long way back.
pub const tower_edge = -6

// The banks, the water and the wire go on further than any span can reach.
pub const far = 99
const most_hinges = far / 2

pub table Chapter | title: Str {
  morning         | "Morning on the river"
  sunset          | "The harbor at sunset"
  night           | "Lantern night"
}

pub Chapter is Json

// The picture draws the surroundings from a level's rows and landing, so one that was listed here
// would be invisible.
pub type Hazards = List<Obstacle>
  where it.all(hazard => hazard.kind is :mast | :rock | :lantern | :airship)

pub data Level {
  name: Text,
  chapter: Chapter,
  advice: Text,
  start: List<Bend> where 1 <= it.size <= most_hinges,
  landing: Point,
  water_row: Int,
  wire_row: Int,
  hazards: Hazards = [],
  parcels: List<Point> = [],
  // A sequence of moves that completes the level. Its length is the level's par.
  recording: List<Bend>,
}

pub fn Level.par(self) -> Int { @recording.size }

// Where the surroundings are. The far bank begins just past the landing, and is level with it.
spec fn Level.has_scenery(self, kind: Kind, point: Point) -> Bool {
  match kind {
    :water => point.y <= @water_row
    :bank => (point.x < 0 and point.y < 0) or (point.x > @landing.x and point.y <= @landing.y)
    :tower => point.x <= tower_edge and point.y >= -1
    :wire => point.y >= @wire_row
    :mast | :rock | :lantern | :airship => false
  }
}

spec fn is_there(kind: Kind, point: Point, obstacles: [Obstacle]) -> Bool {
  any obstacle in obstacles { obstacle.kind == kind and obstacle.covers(point) }
}

// The level's own hazards, and the surroundings that every level has.
pub fn Level.obstacles(self) -> List<Obstacle> {
  claim every hazard in @hazards { result.has(hazard) }

  // Each kind of thing is solid wherever the level has it, and nowhere else.
  claim every kind: Kind, point: Point {
    if -far <= point.x <= far and -far <= point.y <= far {
      is_there(kind, point, result)
        == (is_there(kind, point, @hazards) or @has_scenery(kind, point))
    }
  }

  @hazards + [
    Obstacle { kind: :water, left: -far, right: far, bottom: -far, top: @water_row },
    Obstacle { kind: :bank, left: -far, right: -1, bottom: -far, top: -1 },
    Obstacle { kind: :bank, left: @landing.x + 1, right: far, bottom: -far, top: @landing.y },
    Obstacle { kind: :tower, left: -far, right: tower_edge, bottom: -1, top: far },
    Obstacle { kind: :wire, left: -far, right: far, bottom: @wire_row, top: far },
  ]
}

// No span is long enough to get around the end of a rectangle, so none rests under the water, over
// the wire, behind the tower or inside a bank.
pub proof fn stays_in_the_gorge(level: Level, span: Span) {
  require span.bends.size == level.start.size and is_clear(span, level.obstacles())
  claim every joint in span.joints {
    level.water_row < joint.y < level.wire_row
      and joint.x > tower_edge
      and (joint.x >= 0 or joint.y >= 0)
      and (joint.x <= level.landing.x or joint.y > level.landing.y)
  }

  prove every i in 1..span.joints.size {
    -far <= span.joints[i].x <= far and -far <= span.joints[i].y <= far
  } by {
    is_within_reach(span, i)
  }

  prove every i in 0..span.joints.size {
    every obstacle in level.obstacles() { not obstacle.covers(span.joints[i]) }
  }
}
