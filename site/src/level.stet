// A level: a gap to cross, what stands in it, and what's waiting to be collected.
import ./contact { Obstacle }
import ./span { Bend, Point }

// The tower on the near bank stops a span that curls a long way back.
pub const tower_edge = -6

// The banks, the water and the wire go on further than any span can reach.
pub const far = 99

pub table Chapter | title: Str {
  morning         | "Morning on the river"
  sunset          | "The harbor at sunset"
  night           | "Lantern night"
}

pub data Level {
  name: Text,
  chapter: Chapter,
  advice: Text,
  start: List<Bend> where it.size >= 1,
  landing: Point,
  water_row: Int,
  wire_row: Int,
  hazards: List<Obstacle> = [],
  parcels: List<Point> = [],
  // A sequence of moves that completes the level. Its length is the level's par.
  recording: List<Bend>,
}

pub fn Level.par(self) -> Int { @recording.size }

// The level's own hazards, and the surroundings that every level has.
pub fn Level.obstacles(self) -> List<Obstacle> {
  claim every hazard in @hazards { result.has(hazard) }

  @hazards + [
    Obstacle { kind: :water, left: -far, right: far, bottom: -far, top: @water_row },
    Obstacle { kind: :bank, left: -far, right: -1, bottom: -far, top: -1 },
    Obstacle { kind: :bank, left: @landing.x + 1, right: far, bottom: -far, top: @landing.y },
    Obstacle { kind: :tower, left: -far, right: tower_edge, bottom: -1, top: far },
    Obstacle { kind: :wire, left: -far, right: far, bottom: @wire_row, top: far },
  ]
}
