// A putt that's asked for twice in a moment is played once.
import test_tabs { BrowserTab, css, wait }
import ./maker { link_to, new_hole }
import ./player { heading, lie, open_game, putt, set_aim, tally }
import ./rules/card { one_putt_to, saved_card }
import ./rules/course { HoleNumber }
import ./rules/link { creme }
import ./rules/shot { Aim, Shot }
import ./rules/vector { Vector, at }

with test_tabs

type Press = button | space | pull

// A step on the button itself would wait while that's dimmed. The pull is (0°, 0.3).
fn press(tab: BrowserTab, how: Press) {
  match how {
    :button => {
      (panel, button) = (tab.bounding_box(css(".controls")), tab.bounding_box("Putt"))
      tab.point_at(css(".controls"), button.x - panel.x + 20.0, button.y - panel.y + 10.0)
      tab.pointer_down()
      tab.pointer_up()
    }
    :space => tab.press("space")
    :pull => {
      tab.point_at(css("#green"), 100.0, 40.0)
      tab.pointer_down()
      tab.point_at(css("#green"), 87.0, 40.0)
      tab.pointer_up()
    }
  }
}

// A short shot needs frames enough to land between the presses.
fn press_twice(tab: BrowserTab, first: Press, gap: Duration, second: Press) {
  tab.set_frame_rate(20)
  press(tab, first)
  wait(gap)
  press(tab, second)
  tab.set_frame_rate(4)
}

test "two quick presses from a gel that gives way cost one putt and one penalty" {
  set_time_limit(120s)
  how = each(Press.button, Press.space)
  (gap, strokes, sunk) = each((150ms, 3, 1), (500ms, 3, 1), (1500ms, 5, 2))
  tab = open_game(width: 900, height: 620)
  tab.click("Hole 2")
  putt(tab, -16, 28)
  expect lie(tab).starts_with("The ball is on blue gel")
  set_aim(tab, -16, 30)
  press_twice(tab, how, gap, how)
  wait(3s)
  expect tally(tab) == ["3", "{strokes}", "{sunk}"]
  tab.reload()
  expect tally(tab) == ["3", "{strokes}", "{sunk}"]
}

test "a very short putt isn't struck again by a second press" {
  tab = open_game(width: 900, height: 620)
  set_aim(tab, 0, 3)
  press_twice(tab, :button, 450ms, :button)
  wait(5s)
  expect tally(tab) == ["2", "1", "0"] and lie(tab) == "The ball is on turf, 7.1 m from the cup."
}

fn open_at(number: HoleNumber, place: Vector) -> BrowserTab {
  tab = open_game(width: 900, height: 620)
  tab.store(:local, "card", saved_card(half_played: [(number, one_putt_to(place.x, place.y))]))
  tab.click("Hole {number}")
  tab
}

// These lies are on turf, on a gel, at the lip of the cup and at the edge of a pool. A shot from
// any of them can be over within the second.
test "however a shot ends, and however soon, presses in its first second cost nothing more" {
  set_time_limit(120s)
  (number, place, strength) = each(
    (1, at(2.0, 2.5), 3),
    (2, at(4.0, 1.7), 3),
    (2, at(4.0, 1.7), 30),
    (1, at(8.32, 2.1), 3),
    (1, at(3.0, 2.5), 8),
  )
  first = each(Press.all)
  aim = Aim { line: 0, strength: if first == :pull { 3 } else { strength } }
  ending = Shot(course.hole(number), place, aim).ending
  tab = open_at(number, place)
  hole = heading(tab)
  set_aim(tab, aim.line, aim.strength)
  tab.set_frame_rate(10)
  press(tab, first)
  for _ in 0..6 {
    wait(160ms)
    for how in [Press.space, Press.button] { press(tab, how) }
  }

  // None of them is kept for later, either.
  tab.set_frame_rate(4)
  wait(2s)
  expect heading(tab) == hole
  expect tally(tab)[1..] == if ending == :sunk { ["3", "1"] } else { ["2", "0"] }
}

test "the wait is over after a second, and doesn't hold up aiming, a pull or a fresh try" {
  set_time_limit(120s)
  tab = open_game(width: 900, height: 620)
  new_hole(tab)
  set_aim(tab, 0, 3)
  press(tab, :button)
  wait(950ms)
  expect tab.is_disabled("Putt") and tab.is_enabled("Strength")
  (how, strokes) = match each(0..3) {
    0 => {
      wait(100ms)
      (each(Press.button, Press.space), "2")
    }
    1 => (Press.pull, "2")
    else => {
      tab.press("r")
      (each(Press.button, Press.space), "1")
    }
  }

  press(tab, how)
  expect tally(tab) == ["–", strokes, "0"] and tab.is_visible("Rolling…")
}

test "a look at Show me neither cuts the second short nor draws it out" {
  tab = open_game(width: 900, height: 620, address: link_to(creme))
  set_aim(tab, 0, 3)
  tab.set_frame_rate(10)
  press(tab, :button)
  wait(600ms)
  for button in ["Show me", "Stop"] { tab.click(button) }
  for (gap, strokes) in [(300ms, "1"), (200ms, "2")] {
    wait(gap)
    tab.press_in(css("#green"), "space")
    expect tally(tab) == ["3", strokes, "0"]
  }
}
