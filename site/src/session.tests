// Page tests of feeding, Undo and Restart.
import random
import test_tabs { BrowserTab, css, wait }
import ./contact { Contact }
import ./game { Game }
import ./levels { levels }
import ./solver { shortest_finish }
import ./span { Bend }
import ./spot { spot_of }
import ./testing/helpers {
  drawn_span, has_bead, marks, open_level, open_muted, play, status, tally,
}

with test_tabs

test "the page opens on the first level, with its span curled" {
  tab = open_muted()
  expect tab.texts(css("h2")) == ["First Stretch"]
  expect tally(tab) == ["0", "4", "0 of 1"]
  expect drawn_span(tab) == "0.0,0.0 50.0,-86.6 0.0,-173.2 50.0,-259.8 150.0,-259.8"
  expect status(tab) == "Hook 1 parcel with the tip, then reach the landing."
}

test "a move passes each bead one hinge outward, and redraws the span" {
  tab = open_muted()
  play(tab, "-")
  expect drawn_span(tab) == "0.0,0.0 100.0,0.0 150.0,-86.6 100.0,-173.2 150.0,-259.8"
  expect tab.count(css(".caterpillar .bead")) == 4
  expect has_bead(tab, "straight", "0.0,0.0") and has_bead(tab, "up", "100.0,0.0")
  expect has_bead(tab, "up", "150.0,-86.6") and has_bead(tab, "down", "100.0,-173.2")
  expect tally(tab) == ["1", "4", "0 of 1"]
}

test "the tip hooks a parcel" {
  tab = open_muted()
  play(tab, "--")
  expect tally(tab) == ["2", "4", "1 of 1"]
  expect status(tab) == "That's all the parcels. Now rest the tip on the landing."
}

test "a refused move is explained and marked, and isn't counted" {
  tab = open_muted()
  play(tab, "---")
  before = drawn_span(tab)
  play(tab, "v")
  expect status(tab) == "Down is refused: the span would hit the water."
  expect drawn_span(tab) == before and tally(tab)[0] == "3"
  expect tab.attribute(css(".contact"), "transform") == "translate(150.0,259.8)"
  expect tab.attribute(css(".refused-shape"), "points")
    == "0.0,0.0 50.0,86.6 100.0,173.2 150.0,259.8 200.0,346.4"

  play(tab, "^")
  expect status(tab) == "Up is refused: the span would hit the wire."
  expect tab.attribute(css(".contact"), "transform") == "translate(200.0,-346.4)"

  play(tab, "-")
  expect tab.count(css(".contact")) == 0 and tab.count(css(".refused-shape")) == 0
}

test "a curl that meets the tail is refused" {
  tab = open_muted()
  open_level(tab, "Tail Chaser")
  play(tab, "^")
  expect status(tab) == "Up is refused: the span would cross itself."
  expect tab.attribute(css(".contact"), "transform") == "translate(-100.0,0.0)"
}

test "the landing doesn't count until every parcel is hooked" {
  tab = open_muted()
  open_level(tab, "Special Delivery")
  play(tab, "---")
  expect status(tab) == "That's the landing, but there's still 1 parcel to hook."
  play(tab, "^---")
  expect status(tab) == "Across in 7 moves, which is 2 over par."
  expect tab.count(css(".result .earned")) == 2
}

test "Undo takes back a move, and the parcel that it hooked" {
  tab = open_muted()
  expect tab.is_disabled("Undo")
  play(tab, "-")
  after_one = drawn_span(tab)
  play(tab, "-")
  tab.click("Undo")
  wait(1s)
  expect drawn_span(tab) == after_one and tally(tab) == ["1", "4", "0 of 1"]
  expect tab.count(css(".collected")) == 0
}

test "a refused move isn't a step to undo, and Undo clears its mark" {
  tab = open_muted()
  play(tab, "---v")
  tab.click("Undo")
  expect tally(tab)[0] == "2" and tab.count(css(".contact")) == 0
}

test "Restart can be undone, even if it's pressed twice" {
  tab = open_muted()
  start = drawn_span(tab)
  play(tab, "---")
  reached = drawn_span(tab)
  tab.click("Restart")
  tab.press("r")
  wait(1s)
  expect drawn_span(tab) == start and tally(tab) == ["0", "4", "0 of 1"]
  tab.click("Undo")
  wait(1s)
  expect drawn_span(tab) == reached and tally(tab) == ["3", "4", "1 of 1"]
}

// The rest compares the page with a plain model, after any mix of the things that a player can do.

// `finish` plays on to a win, which moves at random seldom reach.
type Step = feed(Bend) | finish | hint | undo | restart | pick | watch | reload | open(Int)

// The usual 200 generated runs would take minutes. So there are a few long ones, on the first three
// levels, whose spans aren't all the same length.
fn steps_for(seed: u64) -> List<Step> {
  var rng = random.new(seed)
  others: List<Step> = [:finish, :hint, :undo, :restart, :pick, :watch, :reload]
  List.filled_by(50, _ => match rng.below(12) {
    0..=3 => :feed(Bend.all[rng.below(3)])
    4 => :open(rng.below(3))
    else => others[rng.below(others.size)]
  })
}

data Model {
  index: Int = 0,
  game: Game = start_of(0),
  earlier: List<Game> = [],
  has_sketch: Bool = false,
  best: Map<Int, Int> = Map(),
  // Each level's game, as the last move, Undo or Restart on it left it.
  left: Map<Int, Game> = Map(),
}

fn start_of(index: Int) -> Game {
  Game.start(levels[index]) else panic("the level can't start")
}

// Returns the contact, if the move is refused.
fn Model.feed(edit self, bend: Bend) -> Contact? {
  before = copy @game
  match @game.feed(bend) {
    :moved => @earlier.push(before)
    :refused(contact) => return contact
    :already_won => return none
  }

  @left[@index] = @game
  moves = @game.moves.size
  if @game.is_won() { @best[@index] = min(moves, @best.get(@index) else moves) }
  none
}

// A reload keeps the moves, so Undo goes back through those and no further.
fn Model.reload(edit self) { @take_up(@index, copy @game.moves) }

fn Model.open(edit self, index: Int) {
  last = copy @left.get(index) else start_of(index)
  @take_up(index, if last.is_won() { [] } else { last.moves })
}

fn Model.take_up(edit self, index: Int, moves: [Bend]) {
  var replayed = Model { index, game: start_of(index) }
  for bend in moves { _ = replayed.feed(bend) }
  self = Model { ..replayed, best: @best, left: @left }
}

fn Model.marks(self) -> List<Text> {
  @left.keys().sorted().filter_map(index => {
    count = @left[index].moves.size
    if count == 0 or @left[index].is_won() { return none }
    "{index + 1}: {count} {if count == 1 { "move" } else { "moves" }} in"
  })
}

table key_of(bend: Bend) -> Str {
  :up       => "up"
  :straight => "right"
  :down     => "down"
}

fn expect_same(tab: BrowserTab, model: Model) {
  (course, played) = (levels[model.index], model.game)
  hooked = "{course.parcels.size - played.waiting.size} of {course.parcels.size}"
  hinges = played.span.bends.map(bend => bend.label).join(", ")
  expect tab.texts(css("h2")) == [course.name]
  expect tally(tab) == ["{played.moves.size}", "{course.recording.size}", hooked]
  expect tab.attribute(css(".stage"), "aria-label")
    == "The bridge. From the base, its hinges are: {hinges}"
  expect tab.is_disabled("Undo") == model.earlier.is_empty()
  expect (tab.count(css(".result")) == 1) == played.is_won()
  expect (tab.count(css(".chalk")) == 1) == (model.has_sketch and not played.is_won())
}

test "whatever a player does, the page shows the right game, marks and records" {
  set_time_limit(120s)
  tab = open_muted()
  tab.set_frame_rate(4)
  var model = Model {}
  var contact: Contact? = none, hinted: Bend? = none
  for step in steps_for(u64(each(0..10))) {
    finish = shortest_finish(model.game) else []
    match step {
      :feed(bend) => {
        tab.press(key_of(bend))
        (contact, hinted) = (model.feed(bend), none)
      }
      :finish => for bend in finish {
        tab.press(key_of(bend))
        (contact, hinted) = (model.feed(bend), none)
      }
      :hint => {
        tab.press("h")
        (contact, hinted) = (none, finish.first())
        if hinted is some(bend) {
          moves = finish.size.with_noun("move", "moves")
          expect status(tab) == "Feed {bend.label}. The shortest way from here takes {moves}."
        }
      }
      :undo => {
        tab.press("left")
        if model.earlier.pop() is some(game) {
          model.game = game
          model.left[model.index] = model.game
          (contact, hinted) = (none, none)
        }
      }
      :restart => {
        tab.press("r")
        if not model.game.moves.is_empty() {
          model.earlier.push(replace(edit model.game, start_of(model.index)))
          model.left[model.index] = model.game
        }

        (contact, hinted) = (none, none)
      }
      :pick => if not model.game.is_won() {
        tab.click("The landing")
        model.has_sketch = true
      }
      :watch => {
        tab.click("Watch")
        wait(10s)
        expect tally(tab)[0] == tally(tab)[1]
        tab.click("Back to my attempt")
        (contact, hinted) = (none, none)
      }
      :reload => {
        tab.reload()
        model.reload()
        (contact, hinted) = (none, none)
      }
      :open(index) => {
        open_level(tab, levels[index].name)
        if index != model.index {
          model.open(index)
          (contact, hinted) = (none, none)
        }
      }
    }

    expect_same(tab, model)
    expect tab.texts(css(".hinted > span:not(.key)")).first()
      == hinted.map(bend => Text(bend.label))
    expect tab.count(css(".contact")) == if contact is none { 0 } else { 1 }
    if contact is some(Contact { at, .. }) {
      expect tab.attribute(css(".contact"), "transform") == spot_of(at).placed()
    }
  }

  expect marks(tab) == model.marks()
  tab.click("Levels")
  for index, score in tab.texts(css(".score small"))[..3] {
    par = "Par {levels[index].recording.size}"
    expect score == if model.best.get(index) is some(best) { "{par}, best {best}" } else { par }
  }
}
