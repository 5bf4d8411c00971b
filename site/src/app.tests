import test_tabs { css, wait }
import ./player { color_on, lie, open_game, putt, shown_aim, shows_ball_at, strike, tally }

with test_tabs

test "the first hole has its pool in the middle, and the ball on the tee" {
  tab = open_game()
  expect tab.texts(css(".hole-heading h2")) == ["1. First Dip"] and tally(tab) == ["2", "0", "0"]
  expect color_on(tab, "#scenery", 4.5, 2.5).r > 200 and color_on(tab, "#scenery", 2.5, 2.5).r < 100
  expect shows_ball_at(tab, 1.4, 2.5)
  expect lie(tab) == "The ball is on turf, 7.1 m from the cup."
  expect shown_aim(tab) == ["-3°", "3.0 m/s"]
}

test "a putt of 1.4 m/s rolls 0.98 m, costs a stroke, and leaves the aim on the cup" {
  tab = open_game()
  putt(tab, 90, 14)
  expect tally(tab) == ["2", "1", "0"]
  expect shows_ball_at(tab, 1.4, 3.48) and not shows_ball_at(tab, 1.4, 2.5)
  expect shown_aim(tab) == ["-11°", "1.5 m/s"]
}

test "a sunken ball comes back to where it last rested, for one penalty stroke" {
  tab = open_game()
  putt(tab, 0, 14)
  putt(tab, 0, 20)
  expect tally(tab) == ["2", "3", "1"]
  expect shows_ball_at(tab, 2.38, 2.5)
  expect shown_aim(tab) == ["0°", "2.0 m/s"]
}

test "a rolling ball can't be struck again, and its penalty isn't given away early" {
  tab = open_game()
  strike(tab, 0, 22)
  wait(500ms)
  expect tab.is_disabled("Putt") and tab.is_disabled("Strength")
  expect tally(tab) == ["2", "1", "0"]
  wait(3s)
  expect tab.is_enabled("Putt") and tally(tab) == ["2", "2", "1"]
}

test "a holed ball can't be putted" {
  tab = open_game()
  putt(tab, -3, 39)
  expect lie(tab) == "The ball is in the cup." and tab.is_disabled("Putt")
}

test "leaving a hole while the ball rolls takes nothing to the next" {
  tab = open_game()
  tab.click("Putt")
  wait(500ms)
  tab.click("Hole 2")
  wait(5s)
  expect tab.texts(css(".hole-heading h2")) == ["2. Easy Does It"] and tally(tab) == ["3", "0", "0"]
  expect shows_ball_at(tab, 1.2, 3.5) and color_on(tab, "#scenery", 4.9, 2.5).b > 200
}

test "a hole's own number does nothing, and nor does Restart when the ball is on the tee" {
  tab = open_game()
  putt(tab, 0, 22)
  for button in ["Hole 1", "Restart hole"] {
    tab.click(button)
    expect tally(tab) == ["2", "2", "1"] and shown_aim(tab) == ["0°", "2.2 m/s"]
    expect tab.count(css("dialog")) == 0 and tab.is_visible("Too timid")
  }
}

test "Restart stays on the hole that's being played" {
  tab = open_game()
  tab.click("Hole 3")
  putt(tab, 0, 10)
  tab.click("Restart hole")
  tab.click("Back to the tee")
  wait(500ms)
  expect tab.texts(css(".hole-heading h2")) == ["3. Quick, Then Slow"]
  expect tally(tab) == ["2", "1", "0"] and shows_ball_at(tab, 1.1, 2.5)
}

test "a putt that's played while the last ball is still sinking starts from the lie" {
  tab = open_game()
  strike(tab, 0, 20)
  wait(2s)
  expect tally(tab) == ["2", "2", "1"] and not shows_ball_at(tab, 1.4, 2.5)
  putt(tab, 90, 14)
  expect tally(tab) == ["2", "3", "1"] and shows_ball_at(tab, 1.4, 3.48)
}

test "with reduced motion, a sunken ball is back at once" {
  tab = open_game()
  tab.set_reduced_motion(true)
  strike(tab, 0, 20)
  wait(2s)
  expect tally(tab) == ["2", "2", "1"] and shows_ball_at(tab, 1.4, 2.5)
}

test "sound stays off after a reload" {
  tab = open_game()
  expect tab.attribute("Sound", "aria-pressed") == "true"
  tab.click("Sound")
  tab.reload()
  expect tab.attribute("Sound", "aria-pressed") == "false"
}

test "a new player is told to drag, until the first putt" {
  tab = open_game()
  expect tab.is_visible("Drag back anywhere, and let go")
  tab.click("Putt")
  expect not tab.is_visible("Drag back anywhere, and let go")
}

test "on a phone the green and the strip both fit, and a pull down putts up the screen" {
  tab = open_game(width: 360, height: 700)
  (green, strip) = (tab.bounding_box(css("#green")), tab.bounding_box(css("#strip")))
  expect not tab.overflows_horizontally(css("html")) and strip.y + strip.height <= 700.0
  expect green.height > green.width
  tab.point_at(css("#green"), 100.0, 100.0)
  tab.pointer_down()
  tab.point_at(css("#green"), 100.0, 164.0)
  expect shown_aim(tab) == ["0°", "2.0 m/s"]
  tab.pointer_up()
  wait(3s)
  expect tab.is_visible(css(".hole-heading .advice")) and not tab.is_visible(css(".tip"))
}

test "no run of clicks and keys breaks the page" {
  set_time_limit(120s)
  open_game().run_random_steps(60)
}
