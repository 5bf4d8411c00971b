import test_tabs { css, role, wait }
import ./player { heading, open_game, putt, shown_aim, shows_ball_at, tally, wait_out_shot }

with test_tabs

test "a hole can be played with the keys alone, and so can the start of the next" {
  tab = open_game()
  for key in ["shift+right", "left", "right", "shift+left", "down"] { tab.press(key) }
  for _ in 0..10 { tab.press("up") }
  expect shown_aim(tab) == ["-3°", "3.9 m/s"]
  tab.press("space")
  wait(5s)
  expect tab.is_focused("Next hole")
  tab.press("space")
  expect tally(tab) == ["3", "0", "0"]
  tab.press("space")
  expect tally(tab) == ["3", "1", "0"]
}

test "README.md's first hole goes as it says" {
  tab = open_game()
  expect shown_aim(tab) == ["-3°", "3.0 m/s"]
  tab.press("space")
  wait_out_shot()
  expect tab.texts(css(".caddie h2, .caddie .advice"))
    == ["Too timid", "Safe at -3°: 0.3 to 1.8, 3.3 to 5.2 m/s."]
  expect tally(tab) == ["2", "2", "1"] and shows_ball_at(tab, 1.4, 2.5)
  for _ in 0..9 { tab.press("up") }
  expect shown_aim(tab) == ["-3°", "3.9 m/s"]
  tab.press("space")
  wait_out_shot()
  expect tab.texts(css(".caddie > *")) == ["Bogey", "Holed in 3 strokes, on a par 2."]
  tab.press("space")
  expect heading(tab) == ["2. Easy Does It"]
}

test "the keys do nothing to a rolling ball, and holding Space plays one putt" {
  tab = open_game()
  tab.key_down("space")
  tab.press("up")
  wait(4s)
  tab.key_repeat("space")
  tab.key_up("space")
  expect tally(tab) == ["2", "2", "1"] and shown_aim(tab) == ["-3°", "3.0 m/s"]
}

test "the keys still work after the Putt button was used" {
  tab = open_game()
  putt(tab, 0, 20)
  tab.press("right")
  expect shown_aim(tab) == ["1°", "2.0 m/s"]
  putt(tab, 0, 14)
  tab.press("r")
  tab.press_in("Back to the tee", "space")
  wait(500ms)
  expect tally(tab) == ["2", "3", "1"] and shows_ball_at(tab, 1.4, 2.5)
}

test "a slider keeps its arrows, and a button keeps its Space" {
  tab = open_game()
  tab.press_in("Strength", "right")
  expect shown_aim(tab) == ["-3°", "3.1 m/s"]
  tab.press_in("Scorecard", "space")
  expect tab.is_visible(role(:dialog, "Scorecard")) and tally(tab) == ["2", "0", "0"]
}

test "the help keeps the keys from the game until it's closed" {
  tab = open_game()
  tab.press("?")
  expect tab.has_text(css(".help"), "one penalty stroke")
  expect tab.has_text(css(".help"), "press Move ball")
  tab.press("space")
  tab.press("escape")
  expect tab.count(css(".help")) == 0 and tally(tab) == ["2", "0", "0"]
}

test "Space in the middle of a pull plays it once" {
  tab = open_game()
  tab.point_at(css("#green"), 400.0, 200.0)
  tab.pointer_down()
  tab.point_at(css("#green"), 400.0, 154.0)
  tab.press("space")
  wait(3s)
  tab.pointer_up()
  expect tally(tab) == ["2", "1", "0"] and shows_ball_at(tab, 1.4, 3.48)
}
