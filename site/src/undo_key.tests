// Ctrl+Z, while the focus is in one of the editor's fields.
import test_tabs { BrowserTab, wait }
import ./maker { enter, measured, new_hole, par }
import ./player { lie, open_game, putt }

with test_tabs

fn edit_hole_in_one() -> BrowserTab {
  tab = open_game(width: 900, height: 620)
  new_hole(tab)
  putt(tab, 0, 41)
  tab.click("Edit")
  tab
}

test "it brings back the par that a typed number or an arrow key cleared" {
  set_time_limit(120s)
  tab = edit_hole_in_one()
  if each(true, false) { enter(tab, "X (m)", "2") } else { tab.press_in("X (m)", "up") }
  expect par(tab) == "–"
  tab.press("ctrl+z")
  expect tab.is_focused("X (m)") and measured(tab) == ["1", "2.5"]
  expect par(tab) == "1" and tab.is_visible("Copy link")
  tab.click("Play")
  tab.reload()
  wait(500ms)
  expect par(tab) == "1" and tab.is_visible("Copy link")
  expect lie(tab) == "The ball is on turf, 8.0 m from the cup."
}

test "it takes back only the typing of a number that hasn't been entered" {
  set_time_limit(120s)
  tab = edit_hole_in_one()
  tab.click("Add post")
  tab.type("X (m)", "7")
  tab.press("ctrl+z")
  expect measured(tab) == ["5", "2.5"]
  tab.focus("Name")
  expect measured(tab) == ["5", "2.5"] and tab.value("Selected") == "2"
}
