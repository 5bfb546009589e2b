// Page tests of sharing a level, and of opening a link.
import test_tabs { BrowserTab, css, open_blank_tab }
import ./design { Proposal }
import ./levels { levels }
import ./testing/helpers {
  build, copy_link, heading, link_to, open_level, open_link, open_muted, play, press_delete, tally,
  your_levels,
}
import ./testing/samples { detour, first_stretch_with, thing }
import ./testing/saved { each_form, open_with, store_levels, stored }

with test_tabs

const bad_link = "This link isn't a level that can be played."

// A test's tab takes an address without the site's origin.
fn local(link: Str) -> Text {
  (_, some(rest)) = link.cut_text("://") else return link
  "/{rest.cut('/').1 else ""}"
}

// Opens the link in a new tab of this browser.
fn open_in_new_tab(link: Str, browser: Str = "tab") -> BrowserTab {
  tab = open_blank_tab(browser)
  tab.store(:local, "muted", "true")
  tab.visit(local(link))
  tab
}

test "a link opens just that level in another browser, and acts once" {
  name = "Zoë & Co. #1 <b>100%"
  mine = open_with(each_form(), [detour()])
  open_level(mine, "Detour")
  build(mine)
  mine.type("Name", name)
  mine.click("Save")
  link = copy_link(mine, name)
  expect link.starts_with("http") and local(link).starts_with("/#")
  play(mine, "-^^----")
  expect copy_link(mine, name) == link

  tab = open_in_new_tab(link, browser: "friend")
  expect heading(tab) == name and tally(tab) == ["0", "7", "0 of 2"]
  expect your_levels(tab) == ["{name} | Par 7"] and not tab.is_visible(bad_link)
  play(tab, "-")
  again = if each(true, false) {
    open_in_new_tab(link, browser: "friend")
  } else {
    tab.visit(local(link))
    tab
  }

  expect tally(again)[0] == "1" and your_levels(again) == ["{name} | Par 7 | 1 move in"]
  open_level(again, "Market Day")
  again.reload()
  expect heading(again) == "Market Day"
}

test "a link to a layout that's already there opens that one, with its name, best and attempt" {
  first = open_with(each_form(), [detour()])
  open_level(first, "Detour")
  play(first, "-^^----")
  first.click("Undo")
  open_level(first, "Humpback")
  first.click("Levels")
  layout = design.Layout { ..detour().layout, things: detour().layout.things.reversed() }
  link = link_to(Proposal { name: "Twin", sky: :night, layout })
  tab = if each(true, false) {
    open_in_new_tab(link)
  } else {
    first.visit(link)
    first
  }

  expect heading(tab) == "Detour" and tally(tab)[0] == "6" and tab.count(css(".stage.morning")) == 1
  expect your_levels(tab) == ["Detour | Par 7, best 7 | 6 moves in"]
}

test "a link that's cut short, unreadable or can't be won is refused, and changes nothing" {
  set_time_limit(120s)
  sender = open_with(each_form(), [detour()])
  link = copy_link(sender, "Detour")
  first = open_in_new_tab("/", browser: "friend")
  open_level(first, "Mind the Mast")
  play(first, "v-^")
  saved = stored(first)
  bad = each(
    Text(link[..link.size - 1]),
    Text(link[..link.size / 2]),
    "/#%ff%",
    link_to(first_stretch_with("Spoiled", [thing(:parcel, 6, 0)])),
    link_to(first_stretch_with("Spoiled", [thing(:mast, 1, 1)])),
  )
  tab = if each(true, false) {
    open_in_new_tab(bad, browser: "friend")
  } else {
    first.visit(local(bad))
    first
  }

  expect tab.is_visible(bad_link)
  expect heading(tab) == "Mind the Mast" and tally(tab)[0] == "3" and your_levels(tab).is_empty()
  expect stored(tab) == saved
  tab.reload()
  expect not tab.is_visible(bad_link) and heading(tab) == "Mind the Mast"
}

test "a level that was deleted comes back from its link with no best and no attempt" {
  tab = open_with(each_form(), [detour()])
  open_level(tab, "Detour")
  play(tab, "-^^----")
  link = copy_link(tab, "Detour")
  tab.click("Restart")
  play(tab, "-")
  press_delete(tab, "Detour", answer: "Cancel")
  expect tally(tab)[0] == "1" and your_levels(tab) == ["Detour | Par 7, best 7 | 1 move in"]
  press_delete(tab, "Detour")
  expect heading(tab) == "First Stretch" and your_levels(tab).is_empty()
  tab.reload()
  expect heading(tab) == "First Stretch" and your_levels(tab).is_empty()

  tab.visit(local(link))
  expect heading(tab) == "Detour" and tally(tab)[0] == "0"
  expect your_levels(tab) == ["Detour | Par 7"]
}

test "links that are opened in two tabs are both kept, though one tab missed the other's" {
  tab = open_muted()
  other = first_stretch_with("Other", [])
  store_levels(tab, each_form(), [other], is_heard: false)
  open_link(tab, detour())
  expect your_levels(tab) == ["Other | Par 4", "Detour | Par 7"]
}

test "the Share box is in the middle of the window" {
  set_time_limit(120s)
  tab = open_with(each_form(), [design.design_of(levels[14])])
  tab.set_reduced_motion(true)
  tab.click("Levels")
  tab.click("Share Last Post")
  for (width, height) in [(360, 640), (1280, 720)] {
    tab.resize(width, height)
    box = tab.bounding_box(css(".share"))
    expect box.y > 0.0 and (F64(height) - box.height - 2.0 * box.y).abs() < 1.0
    expect box.x > 0.0 and (F64(width) - box.width - 2.0 * box.x).abs() < 1.0
  }
}
