// A putt that's asked for twice in a moment is played once.
import test_tabs { BrowserTab, css, wait }
import ./player { lie, open_game, putt, set_aim, tally }

with test_tabs

type Press = button | space

// The button is pressed as a hand does it, whether or not it's dimmed.
fn press(tab: BrowserTab, how: Press) {
  match how {
    :button => {
      tab.hover("Putt")
      tab.pointer_down()
      tab.pointer_up()
    }
    :space => tab.press("space")
  }
}

// A short shot needs frames enough to land between the presses.
fn press_twice(tab: BrowserTab, first: Press, gap: Duration, second: Press) {
  tab.set_frame_rate(20)
  press(tab, first)
  wait(gap)
  press(tab, second)
  tab.set_frame_rate(4)
}

test "two quick presses from a gel that gives way cost one putt and one penalty" {
  set_time_limit(120s)
  how = each(Press.button, Press.space)
  (gap, strokes, sunk) = each((150ms, 3, 1), (500ms, 3, 1), (1500ms, 5, 2))
  tab = open_game()
  tab.click("Hole 2")
  putt(tab, -16, 28)
  expect lie(tab).starts_with("The ball is on blue gel")
  set_aim(tab, -16, 30)
  press_twice(tab, how, gap, how)
  wait(3s)
  expect tally(tab) == ["3", "{strokes}", "{sunk}"]
  tab.reload()
  expect tally(tab) == ["3", "{strokes}", "{sunk}"]
}

test "a very short putt isn't struck again by a second press" {
  tab = open_game()
  set_aim(tab, 0, 3)
  press_twice(tab, :button, 450ms, :button)
  wait(5s)
  expect tally(tab) == ["2", "1", "0"] and lie(tab) == "The ball is on turf, 7.1 m from the cup."
}
