// What a player can do while a shot is rolling or settling, and that none of it changes the score.
import test_tabs { BrowserTab, css, wait }
import ./player {
  comes_to, lie, on_card, open_game, shown_aim, shows_ball_at, strike, tally, wait_out_shot,
}

with test_tabs

type Meddling =
  | aim_by_key
  | space
  | click
  | pull
  | called_off_pull
  | own_hole
  | restart
  | scorecard
  | help
  | sound
  | hide

fn meddle(tab: BrowserTab, meddling: Meddling) {
  match meddling {
    :aim_by_key => for key in ["up", "shift+left"] { tab.press_in(css("#green"), key) }
    :space => tab.press_in(css("#green"), "space")
    :click | :pull | :called_off_pull => {
      tab.point_at(css("#green"), 100.0, 40.0)
      tab.pointer_down()
      if meddling != :click { tab.point_at(css("#green"), 54.0, 40.0) }
      if meddling == :called_off_pull { tab.press("escape") }
      tab.pointer_up()
    }
    :own_hole => tab.click("Hole 1")
    :restart => tab.click("Restart hole")
    :scorecard | :help => {
      tab.click(if meddling == :help { "How to play" } else { "Scorecard" })
      tab.click("Close")
    }
    :sound => tab.click("Sound")
    :hide => {
      tab.hide()
      tab.show()
    }
  }
}

// The strokes, the sinkings, the lie, and the first hole's strokes on the card and at best.
fn counted(tab: BrowserTab) -> List<Text> { tally(tab)[1..] + [lie(tab)] + on_card(tab, 1) }

const on_the_tee = "The ball is on turf, 7.1 m from the cup."

data Putt { line: Int, strength: Int, title: Text, outcome: List<Text> }

const sinks = Putt {
  line: 0,
  strength: 20,
  title: "Too timid",
  outcome: ["2", "1", on_the_tee, "", ""],
}

const stops = Putt {
  line: 0,
  strength: 14,
  title: "Safe on turf",
  outcome: ["1", "0", "The ball is on turf, 6.1 m from the cup.", "", ""],
}

const drops = Putt {
  line: -3,
  strength: 39,
  title: "Hole in one!",
  outcome: ["1", "0", "The ball is in the cup.", "1", "1"],
}

fn set_rolling(tab: BrowserTab, putt: Putt) {
  strike(tab, putt.line, putt.strength)
  wait(500ms)
}

test "whatever is done while a ball rolls or settles, its putt counts just once" {
  set_time_limit(120s)
  putt = each(sinks, stops, drops)
  tab = open_game()
  set_rolling(tab, putt)
  aim = shown_aim(tab)
  for meddling in Meddling.all {
    meddle(tab, meddling)
    expect (meddling, tally(tab), lie(tab), shown_aim(tab))
      == (meddling, ["2", "1", "0"], on_the_tee, aim)
  }

  expect counted(tab) == ["1", "0", on_the_tee, "", ""]
  expect comes_to(tab, putt.title)
  expect counted(tab) == putt.outcome

  // By now Restart has work to do, and the other two are fair putts unless the ball is in the cup.
  for meddling in Meddling.all {
    if meddling == :restart { continue }
    if putt == drops or meddling is not :space | :pull { meddle(tab, meddling) }
  }

  wait(3s)
  expect counted(tab) == putt.outcome
}

test "a putt that's played as the last one settles is scored after it, from where that left the ball" {
  set_time_limit(120s)
  tab = open_game()
  for putt in [sinks, stops, sinks, sinks] {
    set_rolling(tab, putt)
    expect comes_to(tab, putt.title)
  }

  wait(3s)
  expect tally(tab) == ["2", "7", "3"] and shows_ball_at(tab, 2.38, 2.5)
}

test "a shot that's cut short by another hole or a reload has no effect on the next" {
  set_time_limit(120s)
  tab = open_game()
  (putt, outcome) = each(
    (sinks, ["3", "1", stops.outcome[2], "", ""]),
    (drops, ["1", "0", stops.outcome[2], "1", "1"]),
  )
  set_rolling(tab, putt)
  if each(true, false) { tab.reload() } else { tab.click("Hole 2") }
  tab.click("Hole 1")

  // This waits past the time when the first shot was due to land.
  set_rolling(tab, stops)
  wait_out_shot()
  expect counted(tab) == outcome
}

test "a shot that was cut short doesn't come back to move the aim" {
  tab = open_game()
  set_rolling(tab, stops)
  tab.click("Hole 2")
  aim = shown_aim(tab)
  wait_out_shot()
  expect shown_aim(tab) == aim
  tab.click("Hole 1")
  expect counted(tab) == stops.outcome
}

fn sink_and_then_drop(tab: BrowserTab) {
  for (putt, title) in [(sinks, "Too timid"), (drops, "Bogey")] {
    set_rolling(tab, putt)
    expect comes_to(tab, title)
  }
}

test "a restart as the ball drops keeps its score, and a worse try leaves the best alone" {
  set_time_limit(120s)
  tab = open_game()
  set_rolling(tab, drops)
  expect comes_to(tab, drops.title)
  tab.press("r")
  expect counted(tab) == ["0", "0", on_the_tee, "1", "1"]
  sink_and_then_drop(tab)

  expect counted(tab) == ["3", "1", "The ball is in the cup.", "1", "1"]
}

test "a new round takes no score from a ball that was rolling, whether or not it drops first" {
  set_time_limit(120s)
  tab = open_game()
  sink_and_then_drop(tab)

  tab.press("r")
  set_rolling(tab, drops)
  tab.click("Scorecard")
  tab.click("New round")
  has_dropped = each(true, false)
  if has_dropped { wait_out_shot() }
  tab.click("Start again")
  wait_out_shot()
  expect counted(tab) == ["0", "0", on_the_tee, "", if has_dropped { "1" } else { "3" }]
}

test "the first putt of a round can be given up as it rolls, and its drop is still a best" {
  tab = open_game()
  set_rolling(tab, drops)
  expect tab.count(css(".holes .unplayed")) == 9
  tab.click("Scorecard")
  tab.click("New round")
  tab.click("Start again")
  wait_out_shot()
  expect counted(tab) == ["0", "0", on_the_tee, "", "1"]
}
