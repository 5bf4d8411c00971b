import test_tabs { BrowserTab, css }
import ./player { heading, open_game, putt, tally, wait_out_shot }
import ./rules/card { saved_card }
import ./rules/course { routes }

with test_tabs

fn summary(tab: BrowserTab) -> List<Text> { tab.texts(css(".summary")) }

fn row(tab: BrowserTab, number: Int) -> List<Text> {
  tab.texts(css(".scorecard tbody tr:nth-child({number}) > *"))
}

test "a score goes on the card with its penalty, and is there after a reload" {
  tab = open_game()
  putt(tab, 0, 20)
  putt(tab, -3, 39)
  expect tab.is_focused("Next hole")
  tab.reload()
  expect heading(tab) == ["2. Easy Does It"] and tab.texts(css(".holes .over-par")) == ["1"]
  tab.click("Scorecard")
  expect row(tab, 1) == ["1. First Dip", "2", "3", "3"]
    and row(tab, 2) == ["2. Easy Does It", "3", "", ""]
  expect summary(tab) == ["3 strokes on 1 hole, 1 over par."]
  tab.click("Copy result")
  expect tab.copied() == "Golf on Cornstarch: 3 strokes on 1 hole, 1 over par."
}

test "a whole round can be played, and the next keeps only the best scores" {
  set_time_limit(120s)
  tab = open_game(width: 900, height: 600)
  for i, route in routes {
    for (line, strength) in route { putt(tab, line, strength) }
    tab.click(if i < 8 { "Next hole" } else { "See your round" })
  }

  expect tab.is_visible("Round complete")
    and summary(tab) == ["14 strokes on 9 holes, 10 under par."]
  expect tab.count(css(".holes .within-par")) == 9
  tab.reload()
  expect tab.is_visible("Round complete")
    and summary(tab) == ["14 strokes on 9 holes, 10 under par."]
  tab.click("New round")
  expect heading(tab) == ["1. First Dip"] and tally(tab) == ["2", "0", "0"]
  tab.click("Scorecard")
  expect summary(tab) == ["No holes played yet."]
    and row(tab, 9) == ["9. Kitchen Sink", "4", "", "2"]
}

test "an unfinished round is only given up after a question" {
  tab = open_game()
  putt(tab, -3, 39)
  tab.click("Scorecard")
  tab.click("New round")
  tab.click("Cancel")
  expect summary(tab) == ["1 stroke on 1 hole, 1 under par."]
  tab.click("New round")
  tab.click("Start again")
  expect tab.count(css(".holes .unplayed")) == 9 and tally(tab) == ["2", "0", "0"]
}

test "a putt that would have dropped is scored if the hole is left first" {
  tab = open_game()
  tab.type("Strength", "39")
  tab.click("Putt")
  tab.click("Hole 4")
  wait_out_shot()
  expect tab.texts(css(".holes .within-par")) == ["1"] and tab.count(css(".holes .unplayed")) == 8
}

test "two tabs add to the same card" {
  (one, other) = (open_game(), open_game())
  other.click("Hole 8")
  other.type("Strength", "38")
  one.type("Strength", "39")
  other.click("Putt")
  one.click("Putt")
  wait_out_shot()
  one.click("Scorecard")
  expect summary(one) == ["2 strokes on 2 holes, 2 under par."]
}

test "a card that can't be read is a fresh one" {
  tab = open_game()
  tab.store(:local, "card", each(`{"round": {"12": -4}}`, `{"round": [[1, 2], [2`))
  tab.reload()
  expect heading(tab) == ["1. First Dip"] and tab.count(css(".holes .unplayed")) == 9
}

test "a damaged hole starts afresh, and the others keep their scores" {
  tab = open_game()
  saved = each(
    `{"round": [[1, 2], [12, 4]], "bests": []}`,
    `{"round": [[1, 2], [2, 0]], "bests": []}`,
    `{"round": [[1, 2]], "half_played": [[2, {"x": 0, "y": 0, "putts": 2, "penalties": 1}]]}`,
    `{"round": [[1, 2]], "half_played": 7}`,
  )
  tab.store(:local, "card", saved)
  tab.store(:session, "hole", "12")
  tab.reload()
  expect heading(tab) == ["2. Easy Does It"] and tally(tab) == ["3", "0", "0"]
  expect tab.texts(css(".holes .within-par")) == ["1"] and tab.count(css(".holes .unplayed")) == 8
}

test "the scorecard opens, whatever strokes were saved" {
  tab = open_game()
  tab.store(:local, "card", saved_card(round: [(1, Int.max_value()), (2, 5)]))
  tab.reload()
  tab.click("Scorecard")
  expect summary(tab) == ["9223372036854775812 strokes on 2 holes, 9223372036854775807 over par."]
}
