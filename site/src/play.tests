// Compares the page with a plain model, after any mix of the things that a player can do.
import random
import test_tabs { BrowserTab, css, wait }
import ./contact { Contact }
import ./game { Game }
import ./levels { levels }
import ./solver { shortest_finish }
import ./span { Bend }
import ./spot { spot_of }
import ./testing/helpers { marks, open_level, open_muted, status, tally }

with test_tabs

// `finish` plays on to a win, which moves at random seldom reach.
type Step = feed(Bend) | finish | hint | undo | restart | pick | watch | reload | open(Int)

// The usual 200 generated runs would take minutes. So there are a few long ones, on the first three
// levels, whose spans aren't all the same length.
fn steps_for(seed: u64) -> List<Step> {
  var rng = random.new(seed)
  others: List<Step> = [:finish, :hint, :undo, :restart, :pick, :watch, :reload]
  List.filled_by(50, _ => match rng.below(12) {
    0..=3 => :feed(Bend.all[rng.below(3)])
    4 => :open(rng.below(3))
    else => others[rng.below(others.size)]
  })
}

data Model {
  index: Int = 0,
  game: Game = start_of(0),
  earlier: List<Game> = [],
  has_sketch: Bool = false,
  best: Map<Int, Int> = Map(),
  // Each level's game, as the last move, Undo or Restart on it left it.
  left: Map<Int, Game> = Map(),
}

fn start_of(index: Int) -> Game {
  Game.start(levels[index]) else panic("the level can't start")
}

// Returns the contact, if the move is refused.
fn Model.feed(edit self, bend: Bend) -> Contact? {
  before = copy @game
  match @game.feed(bend) {
    :moved => @earlier.push(before)
    :refused(contact) => return contact
    :already_won => return none
  }

  @left[@index] = @game
  moves = @game.moves.size
  if @game.is_won() { @best[@index] = min(moves, @best.get(@index) else moves) }
  none
}

// A reload keeps the moves, so Undo goes back through those and no further.
fn Model.reload(edit self) { @take_up(@index, copy @game.moves) }

fn Model.open(edit self, index: Int) {
  game = copy @left.get(index) else start_of(index)
  @take_up(index, if game.is_won() { [] } else { game.moves })
}

fn Model.take_up(edit self, index: Int, moves: [Bend]) {
  var replayed = Model { index, game: start_of(index) }
  for bend in moves { _ = replayed.feed(bend) }
  self = Model { ..replayed, best: @best, left: @left }
}

fn Model.marks(self) -> List<Text> {
  @left.keys().sorted().filter_map(index => {
    count = @left[index].moves.size
    if count == 0 or @left[index].is_won() { return none }
    "{index + 1}: {count} {if count == 1 { "move" } else { "moves" }} in"
  })
}

table key_of(bend: Bend) -> Str {
  :up       => "up"
  :straight => "right"
  :down     => "down"
}

fn expect_same(tab: BrowserTab, model: Model) {
  (level, game) = (levels[model.index], model.game)
  hooked = "{level.parcels.size - game.waiting.size} of {level.parcels.size}"
  hinges = game.span.bends.map(bend => bend.label).join(", ")
  expect tab.texts(css("h2")) == [level.name]
  expect tally(tab) == ["{game.moves.size}", "{level.recording.size}", hooked]
  expect tab.attribute(css(".stage"), "aria-label")
    == "The bridge. From the base, its hinges are: {hinges}"
  expect tab.is_disabled("Undo") == model.earlier.is_empty()
  expect (tab.count(css(".result")) == 1) == game.is_won()
  expect (tab.count(css(".chalk")) == 1) == (model.has_sketch and not game.is_won())
}

test "whatever a player does, the page shows the right game, marks and records" {
  set_time_limit(120s)
  tab = open_muted()
  tab.set_frame_rate(4)
  var model = Model {}
  var contact: Contact? = none, hinted: Bend? = none
  for step in steps_for(u64(each(0..10))) {
    finish = shortest_finish(model.game) else []
    match step {
      :feed(bend) => {
        tab.press(key_of(bend))
        (contact, hinted) = (model.feed(bend), none)
      }
      :finish => for bend in finish {
        tab.press(key_of(bend))
        (contact, hinted) = (model.feed(bend), none)
      }
      :hint => {
        tab.press("h")
        (contact, hinted) = (none, finish.first())
        if hinted is some(bend) {
          moves = finish.size.with_noun("move", "moves")
          expect status(tab) == "Feed {bend.label}. The shortest way from here takes {moves}."
        }
      }
      :undo => {
        tab.press("left")
        if model.earlier.pop() is some(game) {
          model.game = game
          model.left[model.index] = model.game
          (contact, hinted) = (none, none)
        }
      }
      :restart => {
        tab.press("r")
        if not model.game.moves.is_empty() {
          model.earlier.push(replace(edit model.game, start_of(model.index)))
          model.left[model.index] = model.game
        }

        (contact, hinted) = (none, none)
      }
      :pick => if not model.game.is_won() {
        tab.click("The landing")
        model.has_sketch = true
      }
      :watch => {
        tab.click("Watch")
        wait(10s)
        expect tally(tab)[0] == tally(tab)[1]
        tab.click("Back to my attempt")
        (contact, hinted) = (none, none)
      }
      :reload => {
        tab.reload()
        model.reload()
        (contact, hinted) = (none, none)
      }
      :open(index) => {
        open_level(tab, levels[index].name)
        if index != model.index {
          model.open(index)
          (contact, hinted) = (none, none)
        }
      }
    }

    expect_same(tab, model)
    expect tab.texts(css(".hinted > span:not(.key)")).first()
      == hinted.map(bend => Text(bend.label))
    expect tab.count(css(".contact")) == if contact is none { 0 } else { 1 }
    if contact is some(Contact { at, .. }) {
      expect tab.attribute(css(".contact"), "transform") == spot_of(at).placed()
    }
  }

  expect marks(tab) == model.marks()
  tab.click("Levels")
  for index, score in tab.texts(css(".score small"))[..3] {
    par = "Par {levels[index].recording.size}"
    expect score == if model.best.get(index) is some(best) { "{par}, best {best}" } else { par }
  }
}
