// A half-played hole keeps its lie, strokes and penalties, whatever the player does next.
import test_tabs { BrowserTab, css, wait }
import ./player { heading, lie, on_card, open_game, putt, shown_aim, strike, tally, wait_out_shot }

with test_tabs

const on_the_tee = "The ball is on turf, 7.1 m from the cup."
const by_the_cup = "The ball is on turf, 0.5 m from the cup."

// The hole, its strokes, its sinkings and the lie.
fn shown(tab: BrowserTab) -> List<Text> { heading(tab) + tally(tab)[1..] + [lie(tab)] }

test "a hole keeps its strokes through another hole, a reload and Restart" {
  tab = open_game()
  putt(tab, -3, 25)
  putt(tab, -3, 35)
  kept: List<Text> = ["1. First Dip", "3", "1", by_the_cup]
  expect shown(tab) == kept
  tab.click("Hole 2")
  tab.click("Hole 1")
  expect shown(tab) == kept
  tab.reload()
  expect shown(tab) == kept

  tab.click("Restart hole")
  expect tab.has_text(css("dialog"), "Your strokes and penalties on this hole still count.")
  tab.click("Cancel")
  expect shown(tab) == kept
  tab.click("Restart hole")
  tab.click("Back to the tee")
  expect shown(tab) == ["1. First Dip", "3", "1", on_the_tee] and tab.is_focused(css("#green"))
  putt(tab, -3, 39)
  expect on_card(tab, 1) == ["4", "4"]
}

test "a putt that's cut short by a reload or another hole is scored once, as it would have ended" {
  tab = open_game()
  strike(tab, -3, 25)
  wait(250ms)
  for _ in 0..2 {
    tab.reload()
    expect shown(tab) == ["1. First Dip", "2", "1", on_the_tee]
  }

  strike(tab, -3, 39)
  wait(250ms)
  tab.click("Hole 2")
  expect on_card(tab, 1) == ["3", "3"]
  wait_out_shot()
  expect on_card(tab, 1) == ["3", "3"] and tally(tab) == ["3", "0", "0"]
}

test "a reload opens the half-played hole, and a new round clears it after a question" {
  tab = open_game()
  tab.click("Scorecard")
  expect tab.is_disabled("New round")
  tab.click("Close")
  tab.click("Hole 2")
  putt(tab, -16, 28)
  tab.reload()
  expect shown(tab) == ["2. Easy Does It", "1", "0", "The ball is on blue gel, 2.6 m from the cup."]

  // The tee's strength would go straight through the gel.
  expect shown_aim(tab)[1] == "1.5 m/s"
  tab.click("Scorecard")
  tab.click("New round")
  tab.click("Start again")
  expect shown(tab) == ["1. First Dip", "0", "0", on_the_tee]
  tab.click("Hole 2")
  expect shown(tab) == ["2. Easy Does It", "0", "0", "The ball is on turf, 7.8 m from the cup."]
}

test "a browser that can't save still keeps the strokes until it's reloaded" {
  tab = open_game()
  tab.set_storage_full(true)
  putt(tab, -3, 25)
  tab.click("Hole 2")
  tab.click("Hole 1")
  putt(tab, -3, 39)
  expect on_card(tab, 1) == ["3", "3"]
}
