// Page tests that what stops the span is what a player sees, and is told of.
import test_tabs { css, role }
import ./contact { Kind }
import ./game { Game }
import ./levels { levels }
import ./span { Bend, anchor }
import ./spot { Spot }
import ./testing/helpers { open_level, open_muted, status }
import ./testing/survey { survey_of }

with test_tabs

test "on every level, each hazard's drawing reaches to the ends of its rectangle" {
  set_time_limit(120s)
  tab = open_muted()
  for level in levels {
    open_level(tab, level.name)
    expect tab.count(css(".stage .hazard")) == level.hazards.size
    if level.hazards.is_empty() { continue }

    // The landing's ring and the hopper at the anchor show where the grid is on the screen.
    centers = tab.bounding_boxes(css(".stage .ring, .stage .hopper"))
      .map(box => Spot { x: box.x + box.width / 2.0, y: box.y + box.height / 2.0 })
    [ring, hopper] = centers else panic("the picture has one of each")
    scale = (ring.x - hopper.x) / (spot_of(level.landing).x - spot_of(anchor).x)
    origin = hopper - spot_of(anchor) * scale
    for i, box in tab.bounding_boxes(css(".stage .hazard")) {
      hazard = level.hazards[i]
      first = origin + spot_of(Point { x: hazard.left, y: min(hazard.top, level.wire_row) }) * scale
      last =
        origin + spot_of(Point { x: hazard.right, y: max(hazard.bottom, level.water_row) }) * scale
      expect box.x <= first.x and box.y <= first.y.ceil()
      expect last.x <= box.x + box.width and last.y <= box.y + box.height
    }
  }
}

// A level and moves on it, of which the last hits this kind of thing, and where it does.
fn way_to_hit(kind: Kind) -> (Text, List<Bend>, Point) {
  for level in levels {
    start = Game.start(level) else panic("the level can't start")
    if not start.obstacles.any(obstacle => obstacle.kind == kind) { continue }
    for game in survey_of(start).games {
      for bend in Bend.all {
        var tried = copy game
        :refused(contact) = tried.feed(bend) else continue
        if contact.culprit is :obstacle(obstacle) and obstacle.kind == kind {
          return (level.name, game.moves + [bend], contact.at)
        }
      }
    }
  }

  panic("nothing hits that")
}

test "a refusal names and marks each kind of obstacle" {
  set_time_limit(120s)
  kind = Kind.all[each(0..Kind.all.size)]
  (name, moves, contact) = way_to_hit(kind)
  tab = open_muted()
  open_level(tab, name)
  for bend in moves { tab.click(bend.label) }
  expect status(tab).contains("is refused") and status(tab).ends_with(" {kind.name}.")
  expect tab.attribute(css(".contact"), "transform") == spot_of(contact).placed()
}

test "an airship, a rock and a lantern are drawn where the level has them" {
  tab = open_muted()
  open_level(tab, "Night Freight")
  expect tab.attribute(role(:img, "An airship"), "transform") == "translate(200.0,-433.0)"
  expect tab.attribute(role(:img, "A rock"), "transform") == "translate(350.0,86.6)"
  open_level(tab, "Lamplighter")
  expect tab.attribute(role(:img, "A lantern"), "transform") == "translate(250.0,-259.8)"
}
