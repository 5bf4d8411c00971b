// Keeping made holes, and playing them.
import test_tabs { BrowserTab, TestColor, css, wait }
import ./maker { listed, new_hole, play_hole, store_holes }
import ./player {
  color_on, heading, lie, on_card, open_game, putt, set_aim, strike, tally, wait_out_shot,
}
import ./rules/card { complete_round }
import ./rules/layout { blank }
import ./rules/made { SavedHole }

with test_tabs

test "a blank hole's par is the fewest strokes that it has taken, and outlasts a reload" {
  set_time_limit(120s)
  tab = open_game()
  new_hole(tab)
  expect heading(tab) == ["My hole 1"] and tally(tab) == ["–", "0", "0"]
  expect not tab.is_visible("Copy link")
  putt(tab, 0, 30)
  expect lie(tab) == "The ball is on turf, 3.5 m from the cup."
  putt(tab, 0, 27)
  expect tally(tab) == ["2", "2", "0"] and tab.is_visible("The par is now 2.")
  expect tab.is_visible("Copy link")
  tab.click("Restart hole")
  putt(tab, 0, 41)
  expect tally(tab) == ["1", "1", "0"] and tab.is_visible("The par is now 1.")
  tab.click("Play again")
  putt(tab, 0, 30)
  putt(tab, 0, 27)
  expect tally(tab) == ["1", "2", "0"] and tab.texts(css(".holed > *")) == ["Bogey", "Play again"]
  tab.reload()
  expect heading(tab) == ["My hole 1"] and tally(tab) == ["1", "0", "0"]
  expect listed(tab) == ["My hole 1: 1"] and tab.stored(:local, "card") is none
}

fn picture(tab: BrowserTab) -> List<TestColor> {
  List.filled_by(40, i => color_on(tab, "#scenery", 0.2 + 0.24 * F64(i), 0.3 + 0.11 * F64(i)))
}

test "a copy of hole 3 looks and plays the same, and neither it nor the round touches the other" {
  set_time_limit(120s)
  tab = open_game()
  putt(tab, -3, 25)
  putt(tab, -3, 35)
  card = tab.stored(:local, "card")
  tab.click("Hole 3")
  wait(500ms)
  original = picture(tab)
  tab.click("Hole 8")
  new_hole(tab, start_from: "A copy of 3. Quick, Then Slow")
  expect picture(tab) == original and tally(tab) == ["–", "0", "0"]
  putt(tab, 0, 50)
  expect tab.has_text(css(".caddie"), "blue gel gives way")
  expect tab.texts(css(".caddie .advice")) == ["Safe at 0°: 0.3 to 1.4, 3.2 to 3.7 m/s."]
  putt(tab, -58, 42)
  expect tally(tab) == ["3", "3", "1"] and tab.stored(:local, "card") == card
  for number in 1..=9 { expect on_card(tab, number) == ["", ""] }
  tab.click("Hole 1")
  expect tally(tab) == ["2", "3", "1"] and lie(tab) == "The ball is on turf, 0.5 m from the cup."
  tab.click("Scorecard")
  tab.click("New round")
  tab.click("Start again")
  expect tally(tab) == ["2", "0", "0"] and listed(tab) == ["Copy of Quick, Then Slow: 3"]
}

type Exit = restart | leave | reload

test "a try is dropped without a question, along with a putt that would have earned a par" {
  set_time_limit(120s)
  tab = open_game()
  new_hole(tab)
  putt(tab, 0, 30)
  strike(tab, 0, 27)
  wait(500ms)
  match each(Exit.restart, :leave, :reload) {
    :restart => tab.click("Restart hole")
    :leave => {
      tab.click("Hole 2")
      play_hole(tab, "My hole 1")
    }
    :reload => tab.reload()
  }

  wait_out_shot()
  expect heading(tab) == ["My hole 1"] and tally(tab) == ["–", "0", "0"]
}

test "ten strokes earn no par" {
  set_time_limit(120s)
  tab = open_game()
  new_hole(tab)
  for _ in 0..9 {
    strike(tab, 0, 3)
    wait(1s)
  }

  putt(tab, 0, 40)
  expect tally(tab) == ["–", "10", "0"]
    and tab.is_visible("It takes 9 strokes or fewer to earn a par.")
}

test "deleting asks first, and deleting the open hole goes back to the course" {
  tab = open_game()
  tab.click("Hole 4")
  for _ in 0..2 { new_hole(tab) }
  tab.click("My holes")
  tab.click("Delete My hole 1")
  tab.click("Cancel")
  tab.click("Delete My hole 2")
  tab.click("Delete")
  tab.click("Close")
  expect listed(tab) == ["My hole 1: –"] and heading(tab) == ["4. Custard Corner"]
}

test "a 31st hole is refused, and the 30 are all still there" {
  tab = open_game()
  store_holes(tab, List.filled_by(29, i => SavedHole { name: "Old {i}", layout: blank }))
  new_hole(tab)
  before = listed(tab)
  tab.click("My holes")
  tab.click("New hole")
  expect tab.is_visible("My holes is full, at 30. Delete one to make room.")
  tab.reload()
  expect before.size == 30 and listed(tab) == before
}

test "a damaged hole is left out, and if it was open the course opens instead" {
  tab = open_game()
  for _ in 0..2 { new_hole(tab) }
  text = tab.stored(:local, "my holes") else panic("nothing was saved")
  tab.store(:local, "my holes", text.first_bytes(text.size - 20), is_heard: false)
  tab.reload()
  expect heading(tab) == ["1. First Dip"] and listed(tab) == ["My hole 1: –"]
}

test "two tabs share My holes, and each reloads on its own hole" {
  set_time_limit(120s)
  (one, other) = (open_game(), open_game())
  new_hole(one)
  other.reload()
  expect heading(other) == ["1. First Dip"]
  new_hole(other)
  for tab in [one, other] { set_aim(tab, 0, 41) }
  for tab in [one, other] { tab.click("Putt") }
  wait_out_shot()
  one.reload()
  expect heading(one) == ["My hole 1"] and listed(one) == ["My hole 1: 1", "My hole 2: 1"]
  one.click("Hole 5")
  other.reload()
  expect heading(other) == ["My hole 2"] and heading(open_game()) == ["My hole 2"]
  one.click("Hole 6")
  expect heading(open_game()) == ["6. Stepping Stones"]
}

test "a complete round doesn't open over a made hole, and Space putts once one is chosen" {
  tab = open_game()
  new_hole(tab)
  tab.store(:local, "card", complete_round)
  tab.reload()
  expect heading(tab) == ["My hole 1"] and tab.count(css("dialog")) == 0
  play_hole(tab, "My hole 1")
  tab.press("space")
  expect tally(tab) == ["–", "1", "0"]
}
