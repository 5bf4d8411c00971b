// Two tabs share one round.
import test_tabs { css }
import ./player { heading, lie, on_card, open_game, putt, strike, tally, wait_out_shot }
import ./rules/card { saved_card }
import ./rules/play { Progress }

with test_tabs

test "two tabs can take turns at a hole, and its score has the strokes of both" {
  set_time_limit(120s)
  (one, other) = (open_game(), open_game())
  putt(one, -3, 25)
  expect tally(other) == ["2", "2", "1"]

  // The second is struck while the first still rolls in its own tab.
  strike(one, -3, 25)
  putt(other, -3, 39)
  expect tally(other) == ["2", "5", "2"] and lie(other) == "The ball is in the cup."
  expect heading(one) == ["1. First Dip Practice"] and tally(one) == ["2", "0", "0"]
  expect on_card(one, 1) == ["5", "5"]
}

test "a tab that missed a putt catches up, and doesn't play from the old lie" {
  tab = open_game()
  saved = saved_card(half_played: [(1, Progress { x: 7.5, y: 2.1, putts: 2, penalties: 1 })])
  tab.store(:local, "card", saved, is_heard: false)
  putt(tab, -3, 39)
  expect tally(tab) == ["2", "3", "1"] and lie(tab) == "The ball is on turf, 1.0 m from the cup."
}

test "a tab that missed a new round catches up at Space, even if its ball is in the cup" {
  tab = open_game()
  putt(tab, -3, 39)
  tab.store(:local, "card", saved_card(bests: [(1, 1)]), is_heard: false)
  tab.press_in(css("#green"), "space")
  expect tally(tab) == ["2", "0", "0"]
}

test "a new round in one tab ends the other's practice, which doesn't score in it" {
  set_time_limit(120s)
  (one, other) = (open_game(), open_game())
  putt(one, -3, 39)
  strike(other, -3, 39)
  one.click("Scorecard")
  one.click("New round")
  one.click("Start again")
  wait_out_shot()
  expect heading(other) == ["1. First Dip"] and tally(other) == ["2", "0", "0"]
  expect on_card(other, 1) == ["", "1"]
}

test "each tab reloads on its own hole, and a new one opens on the latest" {
  one = open_game()
  one.click("Hole 3")
  other = open_game()
  expect heading(other) == ["3. Quick, Then Slow"]
  one.click("Hole 8")
  other.reload()
  one.reload()
  expect heading(one) == ["8. Trifle"] and heading(other) == ["3. Quick, Then Slow"]
}
