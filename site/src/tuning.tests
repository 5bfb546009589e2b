// Compares tries with a plain model, while a draft is tuned and tried at random.
import random
import test_tabs { BrowserTab, css }
import ./design { Thing, unsolved }
import ./game { Game }
import ./span { Bend }
import ./testing/helpers { add_at, build, go_back, open_muted, pieces, play, tally, your_levels }
import ./testing/samples { first_stretch_with, thing }
import ./testing/saved { all_saved }

with test_tabs

// What's added to First Stretch. Each changes which moves are allowed, or which of them win.
const extras: List<Thing?> = [none, thing(:parcel, -1, 3), thing(:lantern, 0, 3)]

// The game after as many of these moves as can be made.
fn after(extra: Thing?, moves: [Bend]) -> Game {
  design = first_stretch_with("Model", if extra is some(one) { [one] } else { [] })
  var game = Game.start(unsolved(design)) else panic("the draft can't start")
  for bend in moves { game = game.after(bend) else break }
  game
}

fn expect_shown(tab: BrowserTab, game: Game, parcels: Int) {
  expect tally(tab)[0] == "{game.moves.size}"
  expect tally(tab)[2] == "{parcels - game.waiting.size} of {parcels}"
  expect tab.attribute(css(".stage"), "aria-label")
    == "The bridge. From the base, its hinges are: {game.span.bends.map(it => it.label).join(", ")}"
  expect (tab.count(css(".result")) == 1) == game.is_won()
}

test "each try carries on as the model says, and changes neither the draft nor anything saved" {
  set_time_limit(5m)
  tab = open_muted()
  tab.set_frame_rate(4)
  play(tab, "--")
  build(tab)
  var rng = random.new(u64(each(0..4))), carried = List<Bend>()
  for _ in 0..10 {
    if tab.is_enabled("Undo") { tab.click("Undo") }
    extra = extras[rng.below(extras.size)]
    if extra is some(one) { add_at(tab, one.sort.name, one.at.x, one.at.y) }
    (drafted, saved) = (pieces(tab), all_saved(tab))
    parcels = after(extra, []).waiting.size

    tab.click("Try it")
    var game = after(extra, carried)
    expect_shown(tab, game, parcels)
    for _ in 0..rng.below(5) {
      if rng.below(5) == 0 and not game.moves.is_empty() {
        tab.press("left")
        carried = game.moves[..game.moves.size - 1]
      } else {
        (bend, key) = if rng.below(4) == 0 { (Bend.up, "up") } else { (Bend.straight, "right") }
        tab.press(key)
        if game.after(bend) is some(next) { carried = next.moves }
      }

      game = after(extra, carried)
      expect_shown(tab, game, parcels)
    }

    if game.is_won() { carried = [] }
    go_back(tab)
    expect pieces(tab) == drafted and all_saved(tab) == saved
  }

  tab.click("Leave")
  expect tally(tab) == ["2", "4", "1 of 1"] and your_levels(tab).is_empty()
}
