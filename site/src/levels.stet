// The levels, in the order that they're played.
import ./contact { Obstacle }
import ./game { completes }
import ./level { Level, far }
import ./span { Point, written }

// Every level has a recorded sequence that completes it. The build plays them all to find this out.
const are_all_completed = levels.all(level => completes(level, level.recording))
claim are_all_completed

// Results and attempts are saved under a level's name, so no two levels share one.
const are_named_apart = levels.all(level => levels.count(other => other.name == level.name) == 1)
claim are_named_apart

fn at(x: Int, y: Int) -> Point { Point { x, y } }

pub fn mast(x: Int, top: Int) -> Obstacle {
  Obstacle { kind: :mast, left: x, right: x, bottom: -far, top }
}

pub fn rock(left: Int, top: Int) -> Obstacle {
  Obstacle { kind: :rock, left, right: left + 2, bottom: -far, top }
}

pub fn lantern(x: Int, bottom: Int) -> Obstacle {
  Obstacle { kind: :lantern, left: x, right: x, bottom, top: far }
}

pub fn airship(left: Int, y: Int) -> Obstacle {
  Obstacle { kind: :airship, left, right: left + 3, bottom: y, top: y }
}

pub const levels: List<Level> = [
  Level {
    name: "First Stretch",
    chapter: :morning,
    advice: "Feed Straight, and watch the old bends crawl out to the tip.",
    start: written("^^vv"),
    landing: at(8, 0),
    water_row: -3,
    wire_row: 4,
    hazards: [mast(5, -1)],
    parcels: [at(4, 2)],
    recording: written("----"),
  },
  Level {
    name: "Special Delivery",
    chapter: :morning,
    advice: "Only the tip can hook a parcel. Pick the parcel to see a shape that reaches it.",
    start: written("^^v"),
    landing: at(6, 0),
    water_row: -2,
    wire_row: 4,
    parcels: [at(4, 2)],
    recording: written("-^---"),
  },
  Level {
    name: "Mind the Mast",
    chapter: :morning,
    advice: "The span may swing past anything. It just can't come to rest there.",
    start: written("^^^v"),
    landing: at(8, 0),
    water_row: -3,
    wire_row: 4,
    hazards: [mast(6, -1)],
    parcels: [at(6, 0)],
    recording: written("v-^----"),
  },
  Level {
    name: "Humpback",
    chapter: :morning,
    advice: "The gap is shorter than the span, so this bridge has to end with a kink in it.",
    start: written("--^^"),
    landing: at(6, 0),
    water_row: -4,
    wire_row: 5,
    hazards: [mast(4, -1)],
    parcels: [at(1, 3)],
    recording: written("^^-^^vv^"),
  },
  Level {
    name: "Market Day",
    chapter: :morning,
    advice: "The end of one shape can be the beginning of the next.",
    start: written("^v^^"),
    landing: at(7, -1),
    water_row: -4,
    wire_row: 5,
    hazards: [rock(4, -2)],
    parcels: [at(5, 3), at(1, 3), at(5, 1)],
    recording: written("^v-^^-^^v--"),
  },
  Level {
    name: "Tail Chaser",
    chapter: :sunset,
    advice: "One more Up, and it would bite its own tail.",
    start: written("^^^^-"),
    landing: at(9, 1),
    water_row: -4,
    wire_row: 5,
    hazards: [mast(7, 0)],
    parcels: [at(2, 2), at(4, -2)],
    recording: written("vv^^^--v^-"),
  },
  Level {
    name: "Tall Ship",
    chapter: :sunset,
    advice: "The nearest parcel isn't always the one to fetch first.",
    start: written("^^-v-"),
    landing: at(8, 0),
    water_row: -5,
    wire_row: 6,
    hazards: [mast(6, 0)],
    parcels: [at(4, -2), at(2, 2), at(4, 4)],
    recording: written("--^-^^^vv--v^"),
  },
  Level {
    name: "Air Mail",
    chapter: :sunset,
    advice: "Reach over the airship, and under it too.",
    start: written("^^vv^"),
    landing: at(10, 0),
    water_row: -4,
    wire_row: 6,
    hazards: [airship(4, 3)],
    parcels: [at(6, 4), at(6, -2), at(7, 1)],
    recording: written("^vv---^^v-----"),
  },
  Level {
    name: "Harbor Traffic",
    chapter: :sunset,
    advice: "A shape may be clear, and still have no clear way to be fed in.",
    start: written("-^^-^"),
    landing: at(9, 1),
    water_row: -5,
    wire_row: 6,
    hazards: [mast(7, 0), airship(3, 3)],
    parcels: [at(5, 1), at(5, -3), at(2, 4)],
    recording: written("^vv-^^vv--v^-"),
  },
  Level {
    name: "The Regatta",
    chapter: :sunset,
    advice: "Six hinges now, so each bend stays with you for longer.",
    start: written("-^^^vv"),
    landing: at(10, 2),
    water_row: -5,
    wire_row: 7,
    hazards: [mast(8, 1), mast(4, -2)],
    parcels: [at(6, 2), at(3, 5), at(3, 3)],
    recording: written("^---^^-^^v-^---"),
  },
  Level {
    name: "Lamplighter",
    chapter: :night,
    advice: "A lantern's cord is as solid as the lantern.",
    start: written("^v^^^v"),
    landing: at(11, -1),
    water_row: -5,
    wire_row: 6,
    hazards: [lantern(5, 3)],
    parcels: [at(8, 4), at(9, -3)],
    recording: written("^-^-v-^v---"),
  },
  Level {
    name: "Smugglers' Rock",
    chapter: :night,
    advice: "Plan the last shape first, and work backward.",
    start: written("^^v^v"),
    landing: at(10, 0),
    water_row: -5,
    wire_row: 6,
    hazards: [lantern(3, 2), rock(7, -1)],
    parcels: [at(5, 3), at(4, -2), at(6, 0)],
    recording: written("^-^^-v^^^vv^-----"),
  },
  Level {
    name: "Night Freight",
    chapter: :night,
    advice: "A long way down, and a long way up.",
    start: written("-^^^vv"),
    landing: at(10, 2),
    water_row: -6,
    wire_row: 7,
    hazards: [airship(4, 5), rock(7, -1)],
    parcels: [at(5, 3), at(5, -3), at(2, 4)],
    recording: written("^vv^--v^^^v-^---"),
  },
  Level {
    name: "The Narrows",
    chapter: :night,
    advice: "The fleet is in, so all the room is overhead.",
    start: written("^^vv^^"),
    landing: at(9, 1),
    water_row: -6,
    wire_row: 7,
    hazards: [mast(3, -2), mast(7, 0), lantern(9, 3)],
    parcels: [at(1, 5), at(5, 5), at(7, 3), at(3, 1)],
    recording: written("^-^v^^---^-^---^^v-^^v-"),
  },
  Level {
    name: "Last Post",
    chapter: :night,
    advice: "Seven hinges, four parcels, and then everyone can go to bed.",
    start: written("^^vv^-v"),
    landing: at(12, 2),
    water_row: -6,
    wire_row: 7,
    hazards: [mast(10, 1), lantern(9, 3)],
    parcels: [at(1, 5), at(5, 1), at(7, 3), at(7, -3)],
    recording: written("^vv^^^-^v-^^----v-^"),
  },
]
