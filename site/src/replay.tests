// "Show me", which plays the putts of a par.
import test_tabs { css, wait }
import ./maker { link_to, new_hole }
import ./player {
  comes_to, heading, lie, open_game, putt, set_aim, shown_aim, shows_ball_at, standing, tally,
}
import ./rules/link { creme }

with test_tabs

test "a sinking and a drop are played on the green and the strip, and I'm back on the tee" {
  set_time_limit(120s)
  tab = open_game(address: link_to(creme))
  putt(tab, 0, 25)
  before = standing(tab)
  tab.click("Show me")
  expect shown_aim(tab) == ["0°", "2.5 m/s"] and tab.is_disabled("Putt")
  expect comes_to(tab, "Rolling…")
  expect comes_to(tab, "Too timid") and tab.has_text(css(".readout"), "sinking on custard")
  expect comes_to(tab, "Skimming…") and shown_aim(tab) == ["0°", "4.3 m/s"]
  expect not shows_ball_at(tab, 1.0, 2.5) and tab.has_text(css(".readout"), "firm on custard")
  expect comes_to(tab, "Par") and tally(tab) == ["3", "2", "1"] and tab.count(css(".holed")) == 0
  wait(4s)
  expect standing(tab) == before and tally(tab) == ["3", "2", "1"] and shows_ball_at(tab, 1.0, 2.5)
  expect tab.is_visible("Show me") and tab.stored_keys(:local).is_empty()
}

test "it can be stopped at any point, and my try goes on from its own lie" {
  set_time_limit(120s)
  tab = open_game(address: link_to(creme))
  putt(tab, 0, 14)
  set_aim(tab, 5, 33)
  before = standing(tab)
  for i, time in [250ms, 1500ms, 3500ms, 7s] {
    tab.click("Show me")
    wait(time)
    for key in ["space", "up"] { tab.press_in(css("#green"), key) }
    if i % 2 == 0 { tab.click("Stop") } else { tab.press("escape") }
    wait(500ms)
    expect standing(tab) == before and shows_ball_at(tab, 1.98, 2.5)
  }

  putt(tab, 0, 10)
  expect tally(tab) == ["3", "2", "0"] and lie(tab) == "The ball is on turf, 6.5 m from the cup."
}

test "it waits for my ball to stop, and works on my own hole once it's holed or being edited" {
  set_time_limit(120s)
  tab = open_game()
  new_hole(tab)
  expect not tab.is_visible("Show me")
  putt(tab, 0, 41)
  before = standing(tab)
  tab.click("Show me")
  wait(10s)
  expect standing(tab) == before
  tab.click("Play again")
  tab.click("Putt")
  expect tab.is_disabled("Show me")
  tab.click("Edit")
  tab.click("Show me")
  expect comes_to(tab, "Hole in one!")
  wait(4s)
  expect tally(tab) == ["1", "0", "0"] and tab.is_enabled("Putt")
}

test "leaving in the middle of it takes no putt to the course" {
  tab = open_game(address: link_to(creme))
  tab.click("Show me")
  wait(each(250ms, 1500ms))
  tab.click("Hole 1")
  wait(10s)
  expect heading(tab) == ["1. First Dip"] and tally(tab) == ["2", "0", "0"]
  expect shown_aim(tab) == ["-3°", "3.0 m/s"] and tab.stored(:local, "card") is none
}
