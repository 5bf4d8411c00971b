import test_tabs { BrowserTab, css, wait }
import ./player { open_game, putt, set_aim, strike, tally }

with test_tabs

fn told(tab: BrowserTab) -> List<Text> { tab.texts(css(".caddie > *")) }

test "the caddie explains a sinking, and its advice holds while the player aims again" {
  tab = open_game()
  expect told(tab)[0] == "Your putt"
  tab.click("Hole 2")
  putt(tab, 0, 60)

  // The gel begins about 1.9 m from the tee, and a ball that's struck at 3.2 m/s reaches it at
  // 2.53.
  expect told(tab)[0] == "Too bold" and told(tab)[2] == "Safe at 0°: 0.3 to 3.1 m/s."
  set_aim(tab, 0, 31)
  expect told(tab)[0] == "Too bold"
  putt(tab, 0, 31)
  expect told(tab)[0] == "Safe on blue gel" and tally(tab) == ["3", "3", "1"]
  tab.click("Restart hole")
  tab.click("Back to the tee")
  expect told(tab)[0] == "Your putt"
}

test "the caddie follows the ball from turf to cornstarch" {
  tab = open_game()
  strike(tab, 0, 39)
  expect told(tab) == ["Rolling…"]
  wait(1250ms)
  expect told(tab) == ["Skimming…"]
}

test "the name of a score counts its penalties" {
  tab = open_game()
  putt(tab, 0, 20)
  expect told(tab)[0] == "Too timid"
  putt(tab, -3, 39)
  expect told(tab) == ["Bogey", "Holed in 3 strokes, on a par 2."]
}

// The title and the advice.
fn pointer(tab: BrowserTab) -> List<Text> { [told(tab)[0], told(tab)[2]] }

test "a putt that rebounds into the cornstarch is too bold, if only a softer one is safe" {
  tab = open_game()
  safe = "Safe at -3°: 0.3 to 1.8, 3.3 to 5.2 m/s."
  putt(tab, -3, 25)
  expect pointer(tab) == ["Too timid", safe]
  for strength in [53, 60] {
    putt(tab, -3, strength)
    expect pointer(tab) == ["Too bold", "No harder putt is safe on this line. {safe}"]
  }

  expect told(tab)[1]
    == "At 13.5 m, after a bounce, it was doing 0.9 m/s, and cornstarch swallows anything under 1.0. One penalty stroke."
}

test "the caddie only says that no harder putt is safe when the ground asked for one" {
  tab = open_game()
  tab.click("Hole 6")
  putt(tab, 0, 25)
  expect pointer(tab)
    == ["Too bold", "No harder putt is safe on this line. Safe at 0°: 0.3 to 1.1 m/s."]
  tab.click("Hole 3")
  putt(tab, 0, 50)
  expect pointer(tab) == ["Too bold", "Safe at 0°: 0.3 to 1.4, 3.2 to 3.7 m/s."]
}

test "a line on which every strength sinks is the wrong line" {
  tab = open_game()
  tab.click("Hole 8")
  putt(tab, -7, 12)
  putt(tab, 70, 15)
  expect pointer(tab) == ["Wrong line", "No strength is safe at 70°. Try another line."]
  expect tally(tab) == ["2", "3", "1"]
}

test "the Putt button stays where it is when the caddie has the most to say" {
  tab = open_game()
  before = tab.bounding_box("Putt")
  putt(tab, -3, 60)
  expect tab.bounding_box("Putt") == before
}
