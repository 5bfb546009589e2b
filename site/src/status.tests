// Page tests of what the message says: hints, and dead ends.
import test_tabs { BrowserTab, css }
import ./game { Game }
import ./levels { levels }
import ./solver { shortest_finish }
import ./testing/helpers { Walk, drawn_span, open_level, open_muted, play, status, tally }

with test_tabs

const dead_end = "There's no way across from here. Undo to back out."

// Whether the message has a dead end's look. Its sign shows then, and a refusal's look doesn't.
fn stands_out(tab: BrowserTab) -> Bool {
  has_look = tab.count(css(".message.dead-end")) == 1
  expect has_look == (tab.count(css(".message svg")) == 1)
  expect tab.count(css(".message.dead-end.refused")) == 0
  has_look
}

test "both dead ends stand out, and a refusal, the recording and a useful hint don't" {
  tab = open_muted()
  open_level(tab, "Tail Chaser")
  tab.click("Hint")
  expect not stands_out(tab)
  play(tab, "---")
  expect status(tab) == "Every move from here is refused. Undo to back out." and stands_out(tab)
  play(tab, "-")
  expect tab.count(css(".message.refused")) == 1 and not stands_out(tab)
  tab.click("Hint")
  expect status(tab) == dead_end and stands_out(tab)
  tab.click("Watch")
  expect not stands_out(tab)
}

test "coming back to a dead end announces it, and brings back no sketch" {
  tab = open_muted()
  play(tab, "v")
  tab.click("The landing")
  expect tab.texts(css(".instruction")) == ["It's blocked from here. Feed something else first."]
  expect tab.count(css(".steps [aria-current]")) == 0
  open_level(tab, "Humpback")
  open_level(tab, "First Stretch")
  expect tally(tab)[0] == "1" and tab.count(css(".chalk, .steps")) == 0
  expect status(tab) == dead_end and stands_out(tab)

  tab.click("Undo")
  tab.click("The landing")
  expect not stands_out(tab) and tab.count(css(".message.refused")) == 0
  expect tab.texts(css(".steps li")) == ["Straight", "Straight", "Straight", "Straight"]
  expect tab.attribute(css(".steps li:first-child"), "aria-current") == "step"
}

test "a first move into a dead end is counted and pointed out, until it's undone" {
  tab = open_muted()
  play(tab, "v")
  expect tally(tab)[0] == "1" and status(tab) == dead_end
  tab.click("Undo")
  expect status(tab) == "Hook 1 parcel with the tip, then reach the landing."
}

test "in a dead end a refusal still comes first, and the landing doesn't help" {
  tab = open_muted()
  play(tab, "v-")
  expect status(tab) == "Straight is refused: the span would hit a mast."
  expect tab.count(css(".contact")) == 1
  play(tab, "^----")
  expect drawn_span(tab) == "0.0,0.0 100.0,0.0 200.0,0.0 300.0,0.0 400.0,0.0"
  expect tally(tab)[0] == "6" and status(tab) == dead_end
}

test "a dead end is still pointed out after a reload, the recording, or a Restart that's undone" {
  tab = open_muted()
  open_level(tab, "Mind the Mast")
  play(tab, "-")
  expect status(tab) == "Hook 1 parcel with the tip, then reach the landing."
  play(tab, "-")
  expect status(tab) == dead_end
  tab.reload()
  expect status(tab) == dead_end

  tab.click("Watch")
  expect status(tab) == "This is the recorded crossing. Your own attempt is kept as it was."
  tab.click("Back to my attempt")
  expect status(tab) == dead_end

  tab.click("Restart")
  expect status(tab) == "Hook 1 parcel with the tip, then reach the landing."
  tab.click("Undo")
  expect status(tab) == dead_end
}

test "on the largest level, a dead end is pointed out on the very move that enters it" {
  tab = open_muted()
  open_level(tab, "Last Post")
  play(tab, "^---")
  expect status(tab) == "Hook 4 parcels with the tip, then reach the landing."
  play(tab, "-")
  expect tally(tab)[0] == "5" and status(tab) == dead_end
}

// A search of the game itself says whether it can be won.
fn expect_true_message(tab: BrowserTab, game: Game) {
  message = status(tab)
  expect stands_out(tab) == message.ends_with("Undo to back out.")
  if game.is_stuck() {
    expect message == "Every move from here is refused. Undo to back out."
  } else {
    expect (message == dead_end) == (shortest_finish(game) is none)
  }
}

test "on any walk and back, the message gives up just when the level can't be won" (
  choice: u8,
  walk: Walk,
) {
  set_time_limit(120s)
  level = levels[Int(choice) % levels.size]
  tab = open_muted()
  open_level(tab, level.name)
  var game = Game.start(level) else panic("the level can't start")
  var earlier = List<Game>()
  for bend in walk {
    next = game.after(bend) else continue
    earlier.push(replace(edit game, next))
    tab.click(bend.label)
    expect_true_message(tab, game)
  }

  tab.reload()
  expect_true_message(tab, game)
  for before in reverse earlier {
    tab.click("Undo")
    expect_true_message(tab, before)
  }
}

test "following the hints from a poor start wins in as many moves as the first one said" {
  tab = open_muted()
  open_level(tab, "Special Delivery")
  play(tab, "---")
  tab.click("Hint")
  expect status(tab) == "Feed Up. The shortest way from here takes 4 moves."
  for _ in 0..4 {
    tab.press("h")
    tab.click(css(".hinted"))
    expect tab.count(css(".hinted")) == 0
  }

  tab.press("h")
  expect status(tab) == "Across in 7 moves, which is 2 over par." and tab.is_disabled("Hint")
}

test "a dead end is pointed out, and Undo leaves it" {
  tab = open_muted()
  open_level(tab, "Tail Chaser")
  play(tab, "---")
  expect status(tab) == "Every move from here is refused. Undo to back out."
  expect tab.count(css(".preview")) == 0
  tab.click("Hint")
  expect status(tab) == "There's no way across from here. Undo to back out."
  tab.click("Undo")
  expect status(tab) == "Hook 1 parcel with the tip, then reach the landing."
}
