// What the page tests do with made holes, in a player's terms.
import test_tabs { BrowserTab, css, wait }
import ./rules/made { SavedHole }
import ./rules/shelf { Shelf }

// This leaves the new hole ready to play.
pub fn new_hole(tab: BrowserTab, start_from: Str = "A blank hole") {
  tab.click("My holes")
  tab.type("Start from", start_from)
  tab.click("New hole")
  wait(500ms)
}

pub fn play_hole(tab: BrowserTab, name: Str) {
  tab.click("My holes")
  tab.click("Play {name}")
  wait(500ms)
}

// Each of My holes, with its par.
pub fn listed(tab: BrowserTab) -> List<Text> {
  tab.click("My holes")
  names = tab.texts(css(".my-holes tbody tr:has(.actions) > :nth-child(1)"))
  pars = tab.texts(css(".my-holes tbody tr:has(.actions) > :nth-child(2)"))
  tab.click("Close")
  List.filled_by(names.size, i => "{names[i]}: {pars[i]}")
}

pub fn store_holes(tab: BrowserTab, holes: [SavedHole]) {
  var shelf = Shelf()
  for i, hole in holes { expect shelf.add("{i}", hole.checked()) }
  tab.store(:local, "my holes", shelf.to_saved())
}
