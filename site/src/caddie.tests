import test_tabs { BrowserTab, css, wait }
import ./player { open_game, putt, set_aim, tally }

with test_tabs

fn told(tab: BrowserTab) -> List<Text> { tab.texts(css(".caddie > *")) }

test "the caddie explains a sinking, and its advice holds while the player aims again" {
  tab = open_game()
  expect told(tab)[0] == "Your putt"
  tab.click("Hole 2")
  putt(tab, 0, 60)

  // The gel begins about 1.9 m from the tee, and a ball that's struck at 3.2 m/s reaches it at
  // 2.53.
  expect told(tab)[0] == "Too bold" and told(tab)[2] == "Safe at 0°: 0.3 to 3.1 m/s."
  set_aim(tab, 0, 31)
  expect told(tab)[0] == "Too bold"
  putt(tab, 0, 31)
  expect told(tab)[0] == "Safe on blue gel" and tally(tab) == ["3", "3", "1"]
  tab.click("Restart hole")
  expect told(tab)[0] == "Your putt"
}

test "the caddie follows the ball from turf to cornstarch" {
  tab = open_game()
  set_aim(tab, 0, 39)
  tab.click("Putt")
  expect told(tab) == ["Rolling…"]
  wait(1250ms)
  expect told(tab) == ["Skimming…"]
}

test "the name of a score counts its penalties" {
  tab = open_game()
  putt(tab, 0, 20)
  expect told(tab)[0] == "Too timid"
  putt(tab, -3, 39)
  expect told(tab) == ["Bogey", "Holed in 3 strokes, on a par 2."]
}
