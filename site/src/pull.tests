import test_tabs { BrowserTab, css, wait }
import ./player {
  lose_focus, open_game, open_phone, pixel_of, putt, shown_aim, shows_ball_at, tally,
}

with test_tabs

// This leaves the button down. A pull of 45 pixels is 1.4 m/s.
fn pull_by(tab: BrowserTab, across: F64, down: F64) {
  tab.point_at(css("#green"), 400.0, 200.0)
  tab.pointer_down()
  tab.point_at(css("#green"), 400.0 + across, 200.0 + down)
}

test "pulling up and letting go putts the ball down" {
  tab = open_game()
  pull_by(tab, 0.0, -46.0)
  expect shown_aim(tab) == ["90°", "1.4 m/s"]
  tab.pointer_up()
  wait(3s)
  expect tally(tab) == ["2", "1", "0"] and shows_ball_at(tab, 1.4, 3.48)
}

test "a very long pull is the strongest putt" {
  tab = open_game()
  pull_by(tab, -390.0, 0.0)
  expect shown_aim(tab) == ["0°", "6.0 m/s"]
}

test "a click isn't a putt, and leaves the last shot on the strip" {
  tab = open_game()
  putt(tab, 0, 20)
  pull_by(tab, 3.0, 3.0)
  tab.pointer_up()
  expect tally(tab) == ["2", "2", "1"] and tab.is_visible("Your shot")
}

test "a pull is called off by going back, by Escape, by the browser's menu or by a restart" {
  tab = open_game()
  pull_by(tab, 60.0, 60.0)
  match each(0..4) {
    0 => tab.point_at(css("#green"), 402.0, 200.0)
    1 => tab.press("escape")
    2 => tab.fire_event(css("#green"), "contextmenu")
    else => tab.press_in("Restart hole", "enter")
  }

  tab.pointer_up()
  expect tally(tab) == ["2", "0", "0"] and shown_aim(tab) == ["-3°", "3.0 m/s"]
}

test "it's also called off by the window losing the focus, or by opening the scorecard" {
  tab = open_game()
  (x, y) = pixel_of(tab, 5.0, 2.5)
  tab.point_at(css("#green"), x, y)
  tab.pointer_down()
  tab.point_at(css("#green"), x - 120.0, y)
  expect shown_aim(tab) == ["0°", "3.9 m/s"]
  is_by_key = each(false, true)
  if is_by_key { tab.press("s") } else { lose_focus(tab) }
  tab.pointer_up()
  expect tab.count(css(".scorecard")) == if is_by_key { 1 } else { 0 }
  expect tally(tab) == ["2", "0", "0"] and shown_aim(tab) == ["-3°", "3.0 m/s"]
}

test "a pull that began while the ball rolled does nothing" {
  tab = open_game()
  tab.click("Putt")
  pull_by(tab, -60.0, 0.0)
  wait(5s)
  tab.pointer_up()
  expect tally(tab) == ["2", "2", "1"]
}

test "a second finger doesn't take over a pull, and a canceled touch isn't a putt" {
  tab = open_phone(width: 1280, height: 800)
  tab.finger_down(css("#green"), 400.0, 200.0)
  tab.finger_move(css("#green"), 354.0, 200.0)
  tab.finger_down(css("#green"), 100.0, 100.0, finger: 2)
  tab.finger_move(css("#green"), 100.0, 200.0, finger: 2)
  tab.finger_up(finger: 2)
  expect tally(tab) == ["2", "0", "0"] and shown_aim(tab) == ["0°", "1.4 m/s"]
  tab.cancel_touch()
  expect tally(tab) == ["2", "0", "0"] and shown_aim(tab) == ["-3°", "3.0 m/s"]
}
