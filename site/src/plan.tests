// Page tests of sketches.
import test_tabs { BrowserTab, css }
import ./game { Game }
import ./levels { levels }
import ./span { Bend }
import ./testing/helpers { Walk, open_level, open_muted, play, status, tally }
import ./testing/survey { makeable_from }

with test_tabs

const blocked = "It's blocked from here. Feed something else first."
const cannot_be_made = "This shape can't be made from here. Try another, or Undo."
const next_bend = css(".steps [aria-current]")

fn instruction_in(tab: BrowserTab) -> Text { tab.texts(css(".instruction")).join("") }

// What's said of each of the landing's shapes, in the order that they're shown.
fn landing_instructions(tab: BrowserTab, count: Int) -> List<Text> {
  var said = List<Text>()
  for number in 1..=count {
    tab.click("The landing")
    expect tab.texts(css(".plan h3")) == ["Shape {number} of {count}"]
    expect tab.count(css(".chalk")) == 1
    said.push(instruction_in(tab))
  }

  said
}

test "picking a parcel sketches the shapes that reach it, one after another" {
  tab = open_muted()
  open_level(tab, "Special Delivery")
  tab.click("Parcel 1")
  expect tab.texts(css(".plan h3")) == ["Shape 1 of 3"]
  expect tab.attribute(css(".chalk"), "points") == "0.0,0.0 50.0,-86.6 150.0,-86.6 200.0,-173.2"
  expect tab.texts(css(".instruction")) == ["1 already in, and 2 to go."]

  tab.click("Next shape")
  tab.press_in("Parcel 1", "enter")
  expect tab.texts(css(".plan h3")) == ["Shape 3 of 3"]
  expect tab.texts(css(".steps li")) == ["Down", "Straight", "Up"]
  expect tab.texts(css(".numbers text")) == ["3", "2", "1"]
  expect tab.count(css(".outline [transform='translate(100.0,-173.2)'] .bend-down")) == 1
  expect tab.texts(css(".instruction")) == ["Feed these in order. The tip's bend goes in first."]

  tab.click("Next shape")
  expect tab.texts(css(".plan h3")) == ["Shape 1 of 3"] and tally(tab)[0] == "0"
  tab.click("Rub out the sketch")
  expect tab.count(css(".chalk")) == 0
}

test "a sketch follows the moves, goes when its parcel is hooked, and comes back on Undo" {
  tab = open_muted()
  open_level(tab, "Special Delivery")
  tab.click("Parcel 1")
  play(tab, "v")
  expect tab.count(css(".steps .done")) == 2
  expect tab.texts(css(".steps [aria-current]")) == ["Up"]
  play(tab, "^")
  expect tally(tab)[2] == "1 of 1" and tab.count(css(".chalk")) == 0
  tab.click("Undo")
  expect tab.count(css(".chalk")) == 1
}

test "a sketch warns when its bends can't be fed from here" {
  tab = open_muted()
  open_level(tab, "Tail Chaser")
  play(tab, "---")
  tab.click("The landing")
  warning = "This shape can't be made from here. Try another, or Undo."
  expect tab.texts(css(".instruction")) == [warning]
  tab.click("Restart")
  tab.click("Rub out the sketch")
  tab.click("The landing")
  expect tab.texts(css(".steps li")) == ["Straight", "Straight", "Down", "Up", "Straight"]
  play(tab, "--v^-")
  expect tab.texts(css(".instruction")) == ["The span is in this shape now."]
}

test "a sketch doesn't follow the player to another level" {
  tab = open_muted()
  tab.click("The landing")
  expect tab.count(css(".chalk")) == 1
  open_level(tab, "Mind the Mast")
  expect tab.count(css(".chalk")) == 0
}

test "a sketch doesn't count on a win to get its bends past an obstacle" {
  tab = open_muted()
  open_level(tab, "Night Freight")
  play(tab, "^vv--^^---^^-v")
  tab.click("The landing")

  // Feeding the rest of these would win the level part way, and the next bend would be refused.
  order: List<Text> = ["Down", "Up", "Straight", "Straight", "Down", "Up"]
  for _ in 0..20 {
    if tab.texts(css(".steps li")) != order { tab.click("Next shape") }
  }

  expect tab.texts(css(".steps li")) == order
  expect tab.texts(css(".instruction")) == ["It's blocked from here. Feed something else first."]
}

test "a shape that can't be made says so, until the move is undone" {
  tab = open_muted()
  play(tab, "v")
  tab.click("Parcel 1")
  expect instruction_in(tab) == cannot_be_made
  tab.click("Undo")
  expect instruction_in(tab) == "2 already in, and 2 to go."
}

test "a shape that can still be made is only blocked, even in a dead end" {
  tab = open_muted()
  play(tab, "v")
  tab.click("The landing")
  expect instruction_in(tab) == blocked
  play(tab, "-^----")
  expect instruction_in(tab) == "The span is in this shape now."
  expect status(tab) == "There's no way across from here. Undo to back out."
}

test "only a shape that can be fed straight away marks its next bend" {
  tab = open_muted()
  play(tab, "v")
  tab.click("Parcel 1")
  expect instruction_in(tab) == cannot_be_made and tab.count(next_bend) == 0
  tab.click("The landing")
  expect instruction_in(tab) == blocked and tab.count(next_bend) == 0
  tab.click("Undo")
  expect tab.texts(css(".steps li")) == ["Straight", "Straight", "Straight", "Straight"]
  expect tab.count(next_bend) == 1
    and tab.attribute(css(".steps li:first-child"), "aria-current") == "step"
}

test "picking a target again keeps its shapes' numbers, whatever has been fed since" {
  tab = open_muted()
  open_level(tab, "Tail Chaser")
  before = landing_shapes(tab, 3)
  play(tab, "-v")
  expect landing_shapes(tab, 3) == before
  tab.click("Rub out the sketch")
  expect landing_shapes(tab, 3) != before
}

fn landing_shapes(tab: BrowserTab, count: Int) -> List<List<Bend>> {
  List.filled_by(count, _ => {
    tab.click("The landing")
    sketched_bends(tab)
  })
}

test "no shape can be made when every move is refused" {
  tab = open_muted()
  open_level(tab, "Tail Chaser")
  play(tab, "---")
  expect status(tab) == "Every move from here is refused. Undo to back out."
  expect landing_instructions(tab, 3) == [cannot_be_made, cannot_be_made, cannot_be_made]
}

test "the shapes that can't be made come after all the others" {
  tab = open_muted()
  open_level(tab, "Lamplighter")
  play(tab, "v")
  expect status(tab) == "Hook 2 parcels with the tip, then reach the landing."
  expect landing_instructions(tab, 5) == [
    "2 already in, and 4 to go.",
    "1 already in, and 5 to go.",
    blocked,
    cannot_be_made,
    cannot_be_made,
  ]
}

test "it's no dead end when every shape is only blocked" {
  tab = open_muted()
  open_level(tab, "Humpback")
  expect landing_instructions(tab, 3) == [blocked, blocked, blocked]
  expect status(tab) == "Hook 1 parcel with the tip, then reach the landing."
}

test "a win on the way doesn't bring a shape within reach" {
  tab = open_muted()
  open_level(tab, "Tail Chaser")
  play(tab, "vv-^^^v^-")
  expect landing_instructions(tab, 3)
    == ["3 already in, and 2 to go.", cannot_be_made, cannot_be_made]
}

test "a dead end and its sketch are left behind on opening another level" {
  tab = open_muted()
  play(tab, "v")
  tab.click("Parcel 1")
  open_level(tab, "Humpback")
  expect tab.count(css(".instruction")) == 0
  expect status(tab) == "Hook 1 parcel with the tip, then reach the landing."
  tab.click("The landing")
  expect instruction_in(tab) == blocked
}

// The sketched shape's bends, from the base to the tip.
fn sketched_bends(tab: BrowserTab) -> List<Bend> {
  labels = tab.texts(css(".steps li")).reversed()
  labels.map(label => Bend.all.first_where(bend => bend.label == label) else panic("not a bend"))
}

test "after any walk, just the shapes that can't be made say so, and they come last" (
  level_choice: u8,
  walk: Walk,
  target_choice: u8,
) {
  set_time_limit(120s)
  level = levels[Int(level_choice) % levels.size]
  tab = open_muted()
  open_level(tab, level.name)
  var game = Game.start(level) else panic("the level can't start")
  for bend in walk {
    if game.feed(bend) == :moved { tab.click(bend.label) }
  }

  if game.is_won() { return }
  var targets: List<Text> = ["The landing"]
  for i, parcel in level.parcels {
    if game.waiting.has(parcel) { targets.push("Parcel {i + 1}") }
  }

  makeable = makeable_from(game)
  var has_given_up = false
  tab.click(targets[Int(target_choice) % targets.size])
  loop {
    gives_up = instruction_in(tab) == cannot_be_made
    expect gives_up == not makeable.has(sketched_bends(tab))
    expect gives_up or not has_given_up
    has_given_up = gives_up
    is_to_feed =
      tab.has_text(css(".instruction"), "in order") or tab.has_text(css(".instruction"), "to go")
    expect tab.count(next_bend) == if is_to_feed { 1 } else { 0 }
    if tab.is_visible("Next shape") { tab.click("Next shape") }
    if tab.has_text(css(".plan h3"), "Shape 1 of") { return }
  }
}
