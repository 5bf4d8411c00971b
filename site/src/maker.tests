// What the page tests do with made holes, in a player's terms.
import test_tabs { BrowserTab, css, wait }
import ./rules/link { forged }
import ./rules/made { SavedHole }
import ./rules/shelf { Shelf }

pub fn edit_new_hole(tab: BrowserTab, start_from: Str = "A blank hole") {
  tab.click("My holes")
  tab.type("Start from", start_from)
  tab.click("New hole")
  wait(500ms)
}

// This leaves the new hole ready to play.
pub fn new_hole(tab: BrowserTab, start_from: Str = "A blank hole") {
  edit_new_hole(tab, start_from: start_from)
  tab.click("Play")
  wait(500ms)
}

pub fn enter(tab: BrowserTab, field: Str, text: Str) {
  tab.type(field, text)
  tab.press_in(field, "enter")
}

const measures = ["X (m)", "Y (m)", "Width (m)", "Height (m)", "Pulls toward (°)", "Pull (m/s²)"]

// Types the selected part's center, and then any size and pull.
pub fn measure_out(tab: BrowserTab, numbers: [F64]) {
  for i, number in numbers { enter(tab, measures[i], "{number}") }
}

pub fn add(tab: BrowserTab, piece: Str, numbers: [F64]) {
  tab.click("Add {piece}")
  measure_out(tab, numbers)
}

// The numbers that are shown for the selected part.
pub fn measured(tab: BrowserTab) -> List<Text> {
  List.filled_by(tab.count(css(".inspector [type=number]")), i => { tab.value(measures[i]) })
}

pub fn parts(tab: BrowserTab) -> List<Text> { tab.texts(css(".inspector option")) }

pub fn par(tab: BrowserTab) -> Text { tab.texts(css(".tally dd"))[0] }

pub fn play_hole(tab: BrowserTab, name: Str) {
  tab.click("My holes")
  tab.click("Play {name}")
  wait(500ms)
}

// Each of My holes, with its par.
pub fn listed(tab: BrowserTab) -> List<Text> {
  tab.click("My holes")
  names = tab.texts(css(".my-holes tbody tr:has(.actions) > :nth-child(1)"))
  pars = tab.texts(css(".my-holes tbody tr:has(.actions) > :nth-child(2)"))
  tab.click("Close")
  List.filled_by(names.size, i => "{names[i]}: {pars[i]}")
}

pub fn store_holes(tab: BrowserTab, holes: [SavedHole]) {
  var shelf = Shelf()
  for i, hole in holes { expect shelf.add("{i}", hole.checked()) }
  tab.store(:local, "my holes", shelf.to_saved())
}

pub fn link_to(hole: SavedHole) -> Text { "/#hole={forged(hole)}" }

// The link that Copy link gives, from its path on.
pub fn copy_link(tab: BrowserTab) -> Text {
  tab.click("Copy link")
  copied = tab.copied() else panic("nothing was copied")
  expect copied.starts_with("http") and copied.size < 2000
  "/#{copied.cut_text("/#").1 else panic("it has no fragment")}"
}
