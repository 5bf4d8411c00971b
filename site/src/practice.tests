// Playing a hole that has its score for this round.
import test_tabs { wait }
import ./player { heading, on_card, open_game, putt, strike, tally, wait_out_shot }
import ./rules/card { saved_card }

with test_tabs

test "a worse try at a hole leaves the round and the best alone" {
  tab = open_game()
  putt(tab, -3, 39)
  tab.click("Restart hole")
  putt(tab, -3, 25)
  putt(tab, -3, 39)
  expect tally(tab) == ["2", "3", "1"] and on_card(tab, 1) == ["1", "1"]
}

test "Restart after holing out begins practice, which can only improve the best ever" {
  tab = open_game()
  putt(tab, -3, 25)
  putt(tab, -3, 39)
  expect heading(tab) == ["1. First Dip"] and on_card(tab, 1) == ["3", "3"]
  tab.click("Restart hole")
  expect heading(tab) == ["1. First Dip Practice"] and tally(tab) == ["2", "0", "0"]
  putt(tab, -3, 39)
  expect on_card(tab, 1) == ["3", "1"]
}

type Exit = restart | leave | reload

test "practice is dropped without a question, along with a putt that would have been a best" {
  set_time_limit(120s)
  tab = open_game()
  tab.store(:local, "card", saved_card(round: [(1, 5)], bests: [(1, 5)]))
  tab.reload()
  tab.click("Hole 1")
  putt(tab, -3, 25)
  strike(tab, -3, 39)
  wait(500ms)
  expect tally(tab) == ["2", "3", "1"]
  match each(Exit.restart, :leave, :reload) {
    :restart => tab.click("Restart hole")
    :leave => tab.click("Hole 2")
    :reload => tab.reload()
  }

  wait_out_shot()
  tab.click("Hole 1")
  expect heading(tab) == ["1. First Dip Practice"] and tally(tab) == ["2", "0", "0"]
  expect on_card(tab, 1) == ["5", "5"]
}
