// Ctrl+Z, while the focus is in one of the editor's fields.
import random
import test_tabs { BrowserTab, wait }
import ./maker { enter, link_to, measured, new_hole, par, parts }
import ./player { heading, lie, open_game, putt }
import ./rules/made { Par, SavedHole }
import ./rules/sketches { blank_with, slope, straight }

with test_tabs

fn edit_hole_in_one() -> BrowserTab {
  tab = open_game(width: 900, height: 620)
  new_hole(tab)
  putt(tab, 0, 41)
  tab.click("Edit")
  tab
}

test "it brings back the par that a typed number or an arrow key cleared" {
  set_time_limit(120s)
  tab = edit_hole_in_one()
  if each(true, false) { enter(tab, "X (m)", "2") } else { tab.press_in("X (m)", "up") }
  expect par(tab) == "–"
  tab.press("ctrl+z")
  expect tab.is_focused("X (m)") and measured(tab) == ["1", "2.5"]
  expect par(tab) == "1" and tab.is_visible("Copy link")
  tab.click("Play")
  tab.reload()
  wait(500ms)
  expect par(tab) == "1" and tab.is_visible("Copy link")
  expect lie(tab) == "The ball is on turf, 8.0 m from the cup."
}

test "it takes back only the typing of a number that hasn't been entered" {
  set_time_limit(120s)
  tab = edit_hole_in_one()
  tab.click("Add post")
  tab.type("X (m)", "7")
  tab.press("ctrl+z")
  expect measured(tab) == ["5", "2.5"]
  tab.focus("Name")
  expect measured(tab) == ["5", "2.5"] and tab.value("Selected") == "2"
}

const fields = [
  "Name", "X (m)", "Y (m)", "Width (m)", "Height (m)", "Pulls toward (°)", "Pull (m/s²)",
]

fn edit_a_slope(browser: Str) -> BrowserTab {
  layout = blank_with([slope(5.0, 0.5, 1.0, 0.5, 0, 20)])
  hole = SavedHole { name: "Aside", layout, par: Par { strokes: 1, putts: straight([41]) } }
  tab = open_game(width: 900, height: 620, address: link_to(hole), browser: browser)
  for button in ["Keep a copy", "Edit"] { tab.click(button) }
  tab.type("Selected", "1. Slope")
  tab
}

// A field may spell its number as it was typed, so 2.50 and 2.5 are the same here.
fn on_show(tab: BrowserTab) -> (List<Text>, List<F64?>, Bool) {
  words = heading(tab) + [par(tab), tab.value("Name")] + parts(tab)
  (words, measured(tab).map(it => it.to_float()), tab.is_enabled("Undo"))
}

type Entry = by_enter | by_leaving | by_arrow | not_entered

// The texts are taken as they are, rounded, refused, and the same as what's there.
test "in any field it does what Undo does, unless there's typing to take back" {
  set_time_limit(120s)
  var dice = random.new(each(1, 2, 3))
  (by_key, by_button) = (edit_a_slope("one"), edit_a_slope("other"))
  for _ in 0..16 {
    (field, entry) = (fields[dice.below(fields.size)], Entry.all[dice.below(Entry.all.size)])
    texts: List<Text> = ["3", "2.50", "1.26", "9".repeat(31), by_key.value(field)]
    text = texts[dice.below(texts.size)]
    for tab in [by_key, by_button] {
      match entry {
        :by_enter => enter(tab, field, text)
        :by_leaving => {
          tab.type(field, text)
          for next in ["Selected", field] { tab.focus(next) }
        }
        :by_arrow => tab.press_in(field, "up")
        :not_entered => if tab == by_key {
          tab.type(field, text)
          tab.press("ctrl+z")
        }
      }
    }

    expect (field, entry, text, on_show(by_key)) == (field, entry, text, on_show(by_button))
    if dice.below(2) == 0 { undo_both(by_key, by_button) }
  }

  // Nothing that's left in a field may come back as an edit when the focus goes.
  while by_button.is_enabled("Undo") { undo_both(by_key, by_button) }
  by_key.focus("Selected")
  expect on_show(by_key) == on_show(by_button) and par(by_key) == "1"
}

fn undo_both(by_key: BrowserTab, by_button: BrowserTab) {
  by_key.press("ctrl+z")
  if by_button.is_enabled("Undo") { by_button.click("Undo") }
  expect on_show(by_key) == on_show(by_button)
}

test "a field that's been emptied gets its number back first, and a held key takes back no more" {
  tab = edit_a_slope("one")
  enter(tab, "X (m)", "6")
  enter(tab, "X (m)", each("", "-"))
  tab.key_down("ctrl")
  tab.key_down("z")
  tab.key_repeat("z")
  for key in ["z", "ctrl"] { tab.key_up(key) }
  expect tab.value("X (m)") == "6" and par(tab) == "–"
  tab.press("ctrl+z")
  expect tab.value("X (m)") == "5" and par(tab) == "1"
}

test "a number that was undone can be entered again, after other typing was taken back" {
  tab = edit_a_slope("one")
  enter(tab, "X (m)", "6")
  tab.type("X (m)", "7")
  for _ in 0..2 { tab.press("ctrl+z") }
  expect par(tab) == "1"
  for key in ["ctrl+a", "6", "enter"] { tab.press(key) }
  expect par(tab) == "–" and tab.value("X (m)") == "6"
}
