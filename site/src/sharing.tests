// Sending a hole by a link, and opening one.
import test_tabs { BrowserTab }
import ./maker { add, copy_link, edit_new_hole, enter, link_to, listed, store_holes }
import ./player { heading, lie, move_ball, open_game, putt, tally }
import ./rules/layout { blank }
import ./rules/link { creme }
import ./rules/made { Par, SavedHole }
import ./rules/play { Play }
import ./rules/shot { Aim }
import ./rules/sketches { blank_with, patch, post, slope, straight }

with test_tabs

const refusal = "That link isn't a playable hole"

fn has_saved_nothing(tab: BrowserTab) -> Bool {
  tab.stored_keys(:local).is_empty() and tab.stored_keys(:session).is_empty()
}

test "a link outlives its hole, saves nothing, and is the friend's own once it's kept" {
  set_time_limit(120s)
  maker = open_game()
  edit_new_hole(maker)
  enter(maker, "Name", "Crème & <brûlée> #1?")
  add(maker, "custard", [5.0, 2.5, 2.0, 6.0])
  maker.click("Play")
  putt(maker, 0, 25)
  putt(maker, 0, 43)
  expect tally(maker) == ["3", "3", "1"]
  address = copy_link(maker)
  maker.click("My holes")
  maker.click("Delete Crème & <brûlée> #1?")
  maker.click("Delete")
  maker.close()

  tab = open_game(address: address, browser: "friend")
  expect heading(tab) == ["Crème & <brûlée> #1?"] and tally(tab) == ["3", "0", "0"]
  expect not tab.is_visible("Edit") and not tab.is_visible(refusal)
  putt(tab, 0, 25)
  expect tally(tab) == ["3", "2", "1"]
  tab.click("Restart hole")
  putt(tab, 0, 43)
  expect tally(tab) == ["3", "1", "0"] and listed(tab).is_empty() and has_saved_nothing(tab)
  tab.reload()
  expect tally(tab) == ["3", "0", "0"] and copy_link(tab) == address

  tab.click("Keep a copy")
  expect listed(tab) == ["Crème & <brûlée> #1?: 3"] and copy_link(tab) == address
  putt(tab, 0, 43)
  tab.reload()
  expect tally(tab) == ["1", "0", "0"] and tab.is_visible("Edit") and tab.address() == "/"
}

test "a link that's no good says so, and the course opens" {
  whole = link_to(creme)
  on_custard = creme.layout.pieces + [patch(:custard, 1.0, 2.5, 1.0, 1.0)]
  tab = open_game(
    address: each(
      Text(whole[..whole.size / 2]),
      "/#hole=",
      "/#hole=%E0%A4%A",
      link_to(SavedHole { ..creme, layout: blank_with([patch(:blue_gel, 5.0, 2.5, 2.0, 6.0)]) }),
      link_to(SavedHole { ..creme, layout: blank_with(on_custard) }),
    )
  )
  expect tab.is_visible(refusal) and heading(tab) == ["1. First Dip"] and listed(tab).is_empty()
  tab.reload()
  expect not tab.is_visible(refusal)
}

test "a link leaves the round where it was, whether it's left by a hole's number or by Back" {
  set_time_limit(120s)
  tab = open_game()
  tab.click("Hole 3")
  putt(tab, 0, 50)
  card = tab.stored(:local, "card")
  tab.click("Scorecard")
  tab.visit(link_to(creme))
  putt(tab, 0, 43)
  expect tally(tab) == ["3", "1", "0"] and tab.stored(:local, "card") == card
  tab.back()
  expect heading(tab) == ["3. Quick, Then Slow"] and tally(tab) == ["2", "2", "1"]
  tab.forward()
  tab.click("Hole 3")
  tab.reload()
  expect heading(tab) == ["3. Quick, Then Slow"] and tally(tab) == ["2", "2", "1"]
  tab.back()
  expect heading(tab) == [creme.name] and tab.stored(:local, "card") == card
}

test "a 31st hole can't be kept from a link, which can still be played" {
  tab = open_game(address: link_to(creme))
  store_holes(tab, List.filled_by(30, i => SavedHole { name: "Old {i}", layout: blank }))
  tab.click("Keep a copy")
  expect tab.is_visible("My holes is full, at 30. Delete one to make room.")
  expect listed(tab) == List.filled_by(30, i => "Old {i}: –") and heading(tab) == [creme.name]
}

test "the fullest hole has a short enough link, which plays as the rules say it does" {
  set_time_limit(120s)
  extras = List.filled_by(15, i => {
    x = 1.85 + 0.45 * F64(i)
    [post(x, 0.85), slope(x, 4.0, 1.25, 1.35, -37, 23), patch(:berry_gel, x, 1.3, 0.55, 0.95)][i
      % 3]
  })

  fullest = SavedHole {
    name: "🍮".repeat(30),
    layout: blank_with(creme.layout.pieces + extras),
    par: Par { strokes: 9, putts: straight([25, 25, 25, 25, 43]) },
  }

  maker = open_game()
  store_holes(maker, [fullest])
  maker.click("My holes")
  maker.click("Play {fullest.name}")
  tab = open_game(address: copy_link(maker), browser: "friend")
  maker.close()
  expect heading(tab) == [fullest.name]
  var play = Play(fullest.layout.hole())
  for aim in [Aim { line: 40, strength: 25 }, Aim { line: -50, strength: 55 }] {
    _ = play.putt(aim)
    putt(tab, aim.line, aim.strength)
    expect tally(tab) == ["9", "{play.strokes()}", "{play.penalties}"]
    expect lie(tab).ends_with(" {play.distance_to_cup().to_fixed(1)} m from the cup.")
  }

  move_ball(tab, 7.0, 2.5)
  putt(tab, 0, 10)
  expect tally(tab) == ["9", "1", "0"] and lie(tab) == "The ball is on turf, 1.5 m from the cup."
}
