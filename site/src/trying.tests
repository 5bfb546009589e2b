// Page tests of trying a draft.
import random
import test_tabs { BrowserTab, css, wait }
import ./design { Thing, unsolved }
import ./game { Game }
import ./span { Bend }
import ./testing/helpers {
  add_at, build, build_detour, drawn_span, go_back, heading, open_level, open_link, open_muted,
  pieces, play, press_delete, press_discard, status, tally, verdict, your_levels,
}
import ./testing/samples { detour, first_stretch_with, thing }
import ./testing/saved { all_saved, each_form, open_with, while_away }

with test_tabs

fn try_detour() -> BrowserTab {
  tab = open_muted()
  build_detour(tab)
  tab.click("Try it")
  tab
}

fn is_trying(tab: BrowserTab) -> Bool { tab.is_visible("Trying your draft") }

test "a try leaves the draft, its Undo, the open level and your levels as they were" {
  tab = open_muted()
  start = drawn_span(tab)
  play(tab, "-")
  build_detour(tab)
  tab.click("Try it")
  expect is_trying(tab) and tally(tab) == ["0", "7", "0 of 2"] and not tab.is_visible("Levels")
  play(tab, "-^")
  expect tally(tab)[2] == "1 of 2"

  go_back(tab)
  expect pieces(tab)[2..] == ["Parcel at 4, 2", "Parcel at −1, 3"] and verdict(tab) == "Par 7"
  for hinge, bend in ["Up", "Up", "Down", "Down"] {
    expect tab.is_visible("Hinge {hinge + 1}: {bend}")
  }

  expect drawn_span(tab) == start
  tab.click("Undo")
  expect verdict(tab) == "Par 4"
  tab.click("Leave")
  expect heading(tab) == "First Stretch" and tally(tab) == ["1", "4", "0 of 1"]
  expect not is_trying(tab) and your_levels(tab).is_empty()
}

test "a try has dead ends, refusals and a recording" {
  tab = try_detour()
  play(tab, "v")
  expect status(tab) == "There's no way across from here. Undo to back out."
  tab.click("Undo")
  play(tab, "-^v")
  expect status(tab) == "Down is refused: the span would hit a mast." and tally(tab)[0] == "2"
  expect tab.attribute(css(".contact"), "transform") == "translate(250.0,86.6)"

  tab.click("Watch")
  expect tab.texts(css(".steps li")) == ["Straight", "Up", "Up"] + List.filled(4, Text("Straight"))
  wait(8s)
  expect tally(tab) == ["7", "7", "2 of 2"]
  tab.click("Back to my attempt")
  expect is_trying(tab) and tally(tab)[0] == "2"
}

test "a try's win shows its stars, and neither uses nor changes a level with the same layout" {
  tab = open_with(each_form(), [detour()])
  open_level(tab, "Detour")
  play(tab, "-^^----")
  tab.click("Undo")
  build(tab)
  tab.type("Name", "Twin")
  tab.type("Sky", "Night")
  saved = all_saved(tab)
  tab.click("Try it")
  expect heading(tab) == "Twin" and tally(tab)[0] == "0" and tab.count(css(".stage.night")) == 1
  play(tab, "-")
  tab.click("Restart")
  play(tab, "-^^^----")
  expect tab.count(css(".result .earned")) == 2 and tab.count(css(".best")) == 0
  expect not tab.is_visible("See all levels")
  tab.click(css(".result button", text: "Back to the workshop"))
  expect tab.value("Name") == "Twin" and all_saved(tab) == saved
  tab.click("Leave")
  expect your_levels(tab) == ["Detour | Par 7, best 7 | 6 moves in"]
}

test "a try's win shows no best, whatever has been saved" {
  tab = try_detour()
  tab.store(:local, "records", `{"best":{"draft":1}}`)
  play(tab, "-^^----")
  expect tab.count(css(".result")) == 1 and tab.count(css(".best")) == 0
}

test "the open level keeps its Undo and its sketch, and gets nothing of the try's" {
  tab = open_muted()
  play(tab, "--")
  tab.click("Restart")
  tab.click("The landing")
  wait(1s)
  before = tab.screen()
  build_detour(tab)
  tab.click("Try it")
  expect tab.count(css(".chalk")) == 0 and tab.is_disabled("Undo")
  play(tab, "-^")
  tab.click("Parcel 1")
  expect tab.count(css(".chalk")) == 1 and tab.count(css(".preview")) > 0
  tab.click(each("Down", "Hint", "Watch"))
  go_back(tab)
  tab.click("Leave")
  wait(3s)
  expect tab.screen() == before
  tab.click("Undo")
  expect tally(tab)[0] == "2"
}

test "in a try the keys play, and none reaches the draft" {
  tab = open_muted()
  build_detour(tab)
  before = pieces(tab)
  tab.press_in("Try it", "enter")
  for key in ["right", "up", "up", "left", "delete", "backspace", "control+z"] { tab.press(key) }
  expect tally(tab) == ["2", "7", "1 of 2"]
  go_back(tab)
  tab.press("right")
  expect pieces(tab) == before
}

test "a draft that can't be saved can't be tried" {
  tab = open_muted()
  build(tab)
  if each(true, false) { add_at(tab, "parcel", 6, 0) } else { tab.type("Name", "") }
  expect tab.is_disabled("Try it")
  tab.click("Undo")
  expect tab.is_enabled("Try it")
}

test "a link ends a try, and leaves the draft" {
  tab = try_detour()
  play(tab, "-")
  open_link(tab, detour())
  expect heading(tab) == "Detour" and tally(tab)[0] == "0" and not is_trying(tab)
  build(tab)
  expect tab.value("Name") == "First Stretch" and verdict(tab) == "Par 7"
}

test "a try goes on if another tab changes the draft, and ends if that saves or discards it" {
  (first, second) = (try_detour(), open_muted())
  play(first, "-")
  build(second)
  add_at(second, "parcel", 0, 2)
  expect is_trying(first) and tally(first) == ["1", "7", "0 of 2"]
  go_back(first)
  expect verdict(first) == "Par 8"
  first.click("Try it")
  if each(true, false) { second.click("Save") } else { press_discard(second) }
  expect not is_trying(first) and tally(first) == ["0", "4", "0 of 1"]
}

test "a try goes on if another tab deletes the level behind it" {
  (first, second) = (open_with(each_form(), [detour()]), open_muted())
  open_level(first, "Detour")
  play(first, "--")
  build(first)
  first.click("Try it")
  play(first, "-")
  press_delete(second, "Detour")
  open_link(second, detour())
  expect is_trying(first) and tally(first)[0] == "1"
  go_back(first)
  first.click("Leave")
  expect heading(first) == "First Stretch" and your_levels(first) == ["Detour | Par 7"]
}

test "the next try carries on from the moves that were made, on the draft as it now is" {
  tab = try_detour()
  play(tab, "-^")
  go_back(tab)
  if each(false, true) {
    tab.click("Leave")
    open_level(tab, "Humpback")
    play(tab, "-")
    build(tab)
  }

  add_at(tab, "parcel", 0, 2)
  expect verdict(tab) == "Par 8"
  tab.click("Try it")
  expect tally(tab) == ["2", "8", "1 of 3"]
  tab.click("Hint")
  expect status(tab) == "Feed Up. The shortest way from here takes 6 moves."
  tab.click("Undo")
  expect tally(tab)[0] == "1"
  tab.click("Undo")
  expect tally(tab) == ["0", "8", "0 of 3"] and tab.is_disabled("Undo")
}

test "after a win the next try begins at the start, and a saved level has nothing of its tries" {
  tab = try_detour()
  play(tab, "-^^----")
  expect status(tab) == "Across in 7 moves. It can't be done in fewer!"
  expect tab.count(css(".result .earned")) == 3
  go_back(tab)
  tab.click("Try it")
  expect tally(tab)[0] == "0" and tab.is_disabled("Undo")
  play(tab, "-")
  go_back(tab)
  tab.click("Save")
  expect tally(tab) == ["0", "7", "0 of 2"] and your_levels(tab) == ["First Stretch | Par 7"]
  tab.click("Levels")
  expect tab.is_visible("0 of 45 stars")
  tab.click("Build a level")
  tab.click("Try it")
  expect tally(tab)[0] == "0"
}

test "a win that was undone, or only watched, doesn't send the next try to the start" {
  tab = try_detour()
  play(tab, "-^^---")
  if each(true, false) {
    play(tab, "-")
    tab.click("Undo")
  } else {
    tab.click("Watch")
    wait(8s)
  }

  go_back(tab)
  tab.click("Try it")
  expect tally(tab)[0] == "6"
}

test "a reload returns to the open level, and it or Discard forgets the moves" {
  tab = try_detour()
  play(tab, "-")
  tab.reload()
  expect heading(tab) == "First Stretch" and tally(tab) == ["0", "4", "0 of 1"]
  build(tab)
  expect pieces(tab)[2..] == ["Parcel at 4, 2", "Parcel at −1, 3"]
  tab.click("Try it")
  expect tally(tab)[0] == "0"
  play(tab, "-")
  go_back(tab)
  press_discard(tab)
  build_detour(tab)
  tab.click("Try it")
  expect tally(tab)[0] == "0"
}

test "the moves are forgotten if another tab ends the draft, or the browser can't keep its level" {
  (tab, other) = (try_detour(), open_muted())
  play(tab, "-")
  go_back(tab)
  build(other)
  match each(0..3) {
    0 => other.click("Save")
    1 => press_discard(other)
    else => {
      tab.set_storage_full(true)
      tab.click("Save")
      tab.set_storage_full(false)
    }
  }

  build(tab)
  tab.click("Try it")
  expect is_trying(tab) and tally(tab)[0] == "0"
}

test "a tab that missed the discarding of a draft doesn't carry its moves to a new one" {
  tab = try_detour()
  play(tab, "-")
  go_back(tab)
  tab.click("Leave")
  tab.store(:local, "draft", `{}`, is_heard: false)
  build(tab)
  tab.click("Try it")
  expect tally(tab) == ["0", "4", "0 of 1"]
}

test "a tab that was away while its draft was replaced ends its try, and forgets the moves" {
  tab = try_detour()
  play(tab, "-^")
  looks_the_same = each(false, true)
  while_away(tab, is_heard: true, steps: other => {
    build(other)
    press_discard(other)
    if not looks_the_same { open_level(other, "Special Delivery") }
    if looks_the_same { build_detour(other) } else { build(other) }
  })

  expect not is_trying(tab) and heading(tab) == "First Stretch"
  build(tab)
  tab.click("Try it")
  expect heading(tab) == if looks_the_same { "First Stretch" } else { "Special Delivery" }
  expect tally(tab)[..2] == ["0", if looks_the_same { "7" } else { "5" }]
}

test "a tab that was away while its draft was only changed goes on with its try" {
  tab = try_detour()
  play(tab, "-^")
  while_away(tab, is_heard: true, steps: other => {
    build(other)
    add_at(other, "parcel", 0, 2)
  })

  expect is_trying(tab) and tally(tab)[..2] == ["2", "7"]
  go_back(tab)
  tab.click("Try it")
  expect tally(tab)[..2] == ["2", "8"]
}

test "a try stops before a move that's now refused, and keeps the rest until it's played on" {
  tab = open_muted()
  build(tab)
  tab.click("Try it")
  play(tab, "-^^-")
  go_back(tab)
  add_at(tab, "lantern", 0, 3)
  tab.click("Try it")
  expect tally(tab)[0] == "1" and tab.count(css(".contact")) == 1
  expect status(tab) == "Up is refused: the span would hit a lantern."
  plays_on = each(false, true)
  if plays_on { play(tab, "-") }
  go_back(tab)
  tab.click("Undo")
  tab.click("Try it")
  expect tally(tab)[0] == (if plays_on { "2" } else { "4" }) and tab.count(css(".contact")) == 0
}

test "a try whose moves now win opens on that win, and the next one at the start" {
  tab = try_detour()
  play(tab, "-----")
  expect tally(tab) == ["5", "7", "1 of 2"]
  go_back(tab)
  tab.click("Undo")
  tab.click("Try it")
  expect status(tab) == "Across in 4 moves. It can't be done in fewer!"
  go_back(tab)
  tab.click("Try it")
  expect tally(tab) == ["0", "4", "0 of 1"]
}

test "the help mentions Try it, and closing it leaves a try as it was" {
  tab = try_detour()
  play(tab, "-")
  tab.click("How to play")
  expect tab.has_text(css(".help"), "“Try it” plays the draft without saving it")
  tab.press("escape")
  expect is_trying(tab) and tally(tab)[0] == "1"
}

// The rest compares tries with a plain model, while a draft is tuned and tried at random.

// What's added to First Stretch. Each changes which moves are allowed, or which of them win.
const extras: List<Thing?> = [none, thing(:parcel, -1, 3), thing(:lantern, 0, 3)]

// The game after as many of these moves as can be made.
fn after(extra: Thing?, moves: [Bend]) -> Game {
  design = first_stretch_with("Model", if extra is some(one) { [one] } else { [] })
  var game = Game.start(unsolved(design)) else panic("the draft can't start")
  for bend in moves { game = game.after(bend) else break }
  game
}

fn expect_shown(tab: BrowserTab, game: Game, parcels: Int) {
  expect tally(tab)[0] == "{game.moves.size}"
  expect tally(tab)[2] == "{parcels - game.waiting.size} of {parcels}"
  expect tab.attribute(css(".stage"), "aria-label")
    == "The bridge. From the base, its hinges are: {game.span.bends.map(it => it.label).join(", ")}"
  expect (tab.count(css(".result")) == 1) == game.is_won()
}

test "each try carries on as the model says, and changes neither the draft nor anything saved" {
  set_time_limit(5m)
  tab = open_muted()
  tab.set_frame_rate(4)
  play(tab, "--")
  build(tab)
  var rng = random.new(u64(each(0..4))), carried = List<Bend>()
  for _ in 0..10 {
    if tab.is_enabled("Undo") { tab.click("Undo") }
    extra = extras[rng.below(extras.size)]
    if extra is some(one) { add_at(tab, one.sort.name, one.at.x, one.at.y) }
    (drafted, saved) = (pieces(tab), all_saved(tab))
    parcels = after(extra, []).waiting.size

    tab.click("Try it")
    var game = after(extra, carried)
    expect_shown(tab, game, parcels)
    for _ in 0..rng.below(5) {
      if rng.below(5) == 0 and not game.moves.is_empty() {
        tab.press("left")
        carried = game.moves[..game.moves.size - 1]
      } else {
        (bend, key) = if rng.below(4) == 0 { (Bend.up, "up") } else { (Bend.straight, "right") }
        tab.press(key)
        if game.after(bend) is some(next) { carried = next.moves }
      }

      game = after(extra, carried)
      expect_shown(tab, game, parcels)
    }

    if game.is_won() { carried = [] }
    go_back(tab)
    expect pieces(tab) == drafted and all_saved(tab) == saved
  }

  tab.click("Leave")
  expect tally(tab) == ["2", "4", "1 of 1"] and your_levels(tab).is_empty()
}
