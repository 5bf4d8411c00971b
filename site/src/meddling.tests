// What a player can do while a shot is rolling or settling, and that none of it changes the score.
import test_tabs { BrowserTab, becomes_true, css, wait }
import ./player { lie, on_card, open_game, set_aim, shown_aim, shows_ball_at, tally }

with test_tabs

type Meddling =
  | aim_by_key
  | space
  | click
  | pull
  | called_off_pull
  | own_hole
  | restart
  | scorecard
  | help
  | sound
  | hide

fn meddle(tab: BrowserTab, meddling: Meddling) {
  match meddling {
    :aim_by_key => for key in ["up", "shift+left"] { tab.press_in(css("#green"), key) }
    :space => tab.press_in(css("#green"), "space")
    :click | :pull | :called_off_pull => {
      tab.point_at(css("#green"), 100.0, 40.0)
      tab.pointer_down()
      if meddling != :click { tab.point_at(css("#green"), 54.0, 40.0) }
      if meddling == :called_off_pull { tab.press("escape") }
      tab.pointer_up()
    }
    :own_hole => tab.click("Hole 1")
    :restart => tab.click("Restart hole")
    :scorecard | :help => {
      tab.click(if meddling == :help { "How to play" } else { "Scorecard" })
      tab.click("Close")
    }
    :sound => tab.click("Sound")
    :hide => {
      tab.hide()
      tab.show()
    }
  }
}

// The strokes, the sinkings, the lie, and the first hole's strokes on the card and at best.
fn standing(tab: BrowserTab) -> List<Text> { tally(tab)[1..] + [lie(tab)] + on_card(tab, 1) }

fn wait_for_landing(tab: BrowserTab) {
  expect becomes_true(7s, () => tab.count(css(".ending-none")) == 0)
}

const on_the_tee = "The ball is on turf, 7.1 m from the cup."

data Putt { line: Int, strength: Int, outcome: List<Text> }

const sinks = Putt { line: 0, strength: 20, outcome: ["2", "1", on_the_tee, "", ""] }

const stops = Putt {
  line: 0,
  strength: 14,
  outcome: ["1", "0", "The ball is on turf, 6.1 m from the cup.", "", ""],
}

const drops = Putt {
  line: -3,
  strength: 39,
  outcome: ["1", "0", "The ball is in the cup.", "1", "1"],
}

fn strike(tab: BrowserTab, putt: Putt) {
  set_aim(tab, putt.line, putt.strength)
  tab.click("Putt")
  wait(500ms)
}

test "whatever is done while a ball rolls or settles, its putt counts just once" {
  set_time_limit(120s)
  putt = each(sinks, stops, drops)
  tab = open_game()
  strike(tab, putt)
  aim = shown_aim(tab)
  for meddling in Meddling.all {
    meddle(tab, meddling)
    expect (meddling, tally(tab), lie(tab), shown_aim(tab))
      == (meddling, ["2", "1", "0"], on_the_tee, aim)
  }

  expect standing(tab) == ["1", "0", on_the_tee, "", ""]
  wait_for_landing(tab)
  expect standing(tab) == putt.outcome

  // By now Restart has work to do, and the other two are fair putts unless the ball is in the cup.
  for meddling in Meddling.all {
    if meddling == :restart { continue }
    if putt == drops or meddling is not :space | :pull { meddle(tab, meddling) }
  }

  wait(3s)
  expect standing(tab) == putt.outcome
}

test "a putt that's played as the last one settles is scored after it, from where that left the ball" {
  set_time_limit(120s)
  tab = open_game()
  for putt in [sinks, stops, sinks, sinks] {
    strike(tab, putt)
    wait_for_landing(tab)
  }

  wait(3s)
  expect tally(tab) == ["2", "7", "3"] and shows_ball_at(tab, 2.38, 2.5)
}

test "a shot that's cut short by another hole or a reload has no effect on the next" {
  set_time_limit(120s)
  tab = open_game()
  (putt, outcome) = each(
    (sinks, ["3", "1", stops.outcome[2], "", ""]),
    (drops, ["1", "0", stops.outcome[2], "1", "1"]),
  )
  strike(tab, putt)
  if each(true, false) { tab.reload() } else { tab.click("Hole 2") }
  tab.click("Hole 1")

  // This waits past the time when the first shot was due to land.
  strike(tab, stops)
  wait(7s)
  expect standing(tab) == outcome
}

test "a shot that was cut short doesn't come back to move the aim" {
  tab = open_game()
  strike(tab, stops)
  tab.click("Hole 2")
  aim = shown_aim(tab)
  wait(7s)
  expect shown_aim(tab) == aim
  tab.click("Hole 1")
  expect standing(tab) == stops.outcome
}

test "a restart as the ball drops keeps its score, and a worse try leaves the best alone" {
  set_time_limit(120s)
  tab = open_game()
  strike(tab, drops)
  wait_for_landing(tab)
  tab.press("r")
  expect standing(tab) == ["0", "0", on_the_tee, "1", "1"]
  for putt in [sinks, drops] {
    strike(tab, putt)
    wait_for_landing(tab)
  }

  expect standing(tab) == ["3", "1", "The ball is in the cup.", "1", "1"]
}

test "a new round takes no score from a ball that was rolling, whether or not it drops first" {
  set_time_limit(120s)
  tab = open_game()
  for putt in [sinks, drops] {
    strike(tab, putt)
    wait_for_landing(tab)
  }

  tab.press("r")
  strike(tab, drops)
  tab.click("Scorecard")
  tab.click("New round")
  has_dropped = each(true, false)
  if has_dropped { wait(7s) }
  tab.click("Start again")
  wait(7s)
  expect standing(tab) == ["0", "0", on_the_tee, "", if has_dropped { "1" } else { "3" }]
}

test "the first putt of a round can be given up as it rolls, and its drop is still a best" {
  tab = open_game()
  strike(tab, drops)
  expect tab.count(css(".holes .unplayed")) == 9
  tab.click("Scorecard")
  tab.click("New round")
  tab.click("Start again")
  wait(7s)
  expect standing(tab) == ["0", "0", on_the_tee, "", "1"]
}
