// Page tests of a win, and that its button never takes a press or the focus from another control.
import random
import test_tabs { BrowserTab, css, role, wait }
import ./levels { levels }
import ./spot { Spot }
import ./testing/devices { open_device }
import ./testing/helpers { build, drawn_span, open_muted, play, status, tally }

with test_tabs

test "a win at par earns three stars, and leads to the next level" {
  tab = open_muted()
  play(tab, "----")
  expect status(tab) == "Across in 4 moves. It can't be done in fewer!"
  expect tab.count(css(".result .earned")) == 3 and tab.is_focused("Next level")
  tab.press("up")
  expect tally(tab)[0] == "4"

  tab.click("Next level")
  expect tab.texts(css("h2")) == ["Special Delivery"] and tally(tab) == ["0", "5", "0 of 1"]
  expect drawn_span(tab) == "0.0,0.0 50.0,-86.6 0.0,-173.2 50.0,-259.8"
  expect tab.is_disabled("Undo")
}

test "every level can be won with the buttons, for all the stars" {
  set_time_limit(5m)
  tab = open_muted()
  tab.set_frame_rate(4)
  for index, level in levels {
    if index > 0 { tab.click("Next level") }
    for bend in level.recording { tab.click(bend.label) }
    wait(1s)
  }

  tab.click("See all levels")
  expect tab.texts(css(".total")) == ["45 of 45 stars"]
}

test "Enter on Undo goes back through a win, and stays on the level" {
  set_time_limit(120s)
  tab = open_muted()
  play(tab, "----")
  tab.click("Restart")
  play(tab, "--")
  tab.focus("Undo")
  for _ in 0..4 {
    tab.press("enter")
    wait(1s)
  }

  expect tab.texts(css("h2")) == ["First Stretch"] and tally(tab)[0] == "3"
}

test "one Enter too many on Straight doesn't skip the result, and a later one goes on" {
  set_time_limit(120s)
  tab = open_muted()
  tab.focus("Straight")
  for _ in 0..5 {
    tab.press("enter")
    wait(200ms)
  }

  expect tab.texts(css("h2")) == ["First Stretch"] and tab.count(css(".result .earned")) == 3
  wait(500ms)
  tab.press("enter")
  expect tab.texts(css("h2")) == ["Special Delivery"]
}

// The controls that a player uses without meaning to leave the level.
const controls: List<Text> = [
  "Straight", "Down", "Undo", "Restart", "Hint", "Watch", "Back to my attempt", "The landing",
  "Rub out the sketch",
]

fn is_offered(tab: BrowserTab, control: Str) -> Bool {
  tab.count(role(:button, control)) == 1 and tab.is_enabled(control)
}

// Hands `use` one control after another at random. It begins at a win, so it often comes back to
// one.
fn use_at_random(tab: BrowserTab, seed: u64, use: fn(Str)) {
  tab.set_frame_rate(4)
  play(tab, "----")
  var rng = random.new(seed)
  for _ in 0..20 {
    offered = controls.filter(control => is_offered(tab, control))
    use(offered[rng.below(offered.size)])
  }
}

test "any control that's still offered after a press keeps the focus" {
  set_time_limit(120s)
  tab = open_muted()
  use_at_random(tab, u64(each(0..12)), control => {
    tab.press_in(control, "enter")
    wait(1s)
    if is_offered(tab, control) { expect tab.is_focused(control) }
  })
}

type Press = enter | space | click

test "no press that closely follows another leaves the level, by any means" {
  set_time_limit(120s)
  tab = open_muted()
  tab.set_reduced_motion(each(true, false))
  stray = each(Press.click, Press.enter, Press.space)
  use_at_random(tab, u64(each(0..2)), control => {
    tab.press_in(control, "enter")
    wait(600ms)
    match stray {
      :enter | :space => tab.press(stray.name)
      :click => if is_offered(tab, "Next level") { tab.click("Next level") }
    }

    expect tab.texts(css("h2")) == ["First Stretch"]
  })
}

test "a second press on the way back from a try's win doesn't turn the hinge that's under it" {
  set_time_limit(120s)
  hand = open_device(is_finger: true)
  tab = hand.tab
  tab.resize(360, 640)
  build(tab)
  hinge = tab.bounding_box("Hinge 2: Up")
  on_hinge = Spot { x: hinge.x + hinge.width / 2.0, y: hinge.y + hinge.height / 2.0 }
  tab.click("Try it")
  play(tab, "----")
  expect tab.bounding_box(css(".result button")).overlaps(hinge)
  for pause in [200ms, 1s] {
    hand.press_on(css("main"), on_hinge)
    hand.lift()
    wait(pause)
  }

  expect tab.is_visible("Hinge 2: Up") and tab.is_disabled("Undo")
  hand.press_on(css("main"), on_hinge)
  hand.lift()
  expect tab.is_visible("Hinge 2: Straight")
}
