import test_tabs { BrowserTab, css, wait }
import ./maker { add, edit_new_hole, measured, new_hole, par }
import ./player {
  color_on, is_in_view, lie, lose_focus, open_game, open_phone, pixel_of, point, putt,
  shows_ball_at, tally,
}

with test_tabs

fn carry(tab: BrowserTab, from: (F64, F64), to: (F64, F64)) {
  point(tab, from)
  tab.pointer_down()
  point(tab, to)
}

fn drag(tab: BrowserTab, from: (F64, F64), to: (F64, F64)) {
  carry(tab, from, to)
  tab.pointer_up()
}

test "the tee, the cup and a pool can be dragged, and each drag is one step to undo" {
  tab = open_game()
  edit_new_hole(tab)
  drag(tab, (1.0, 2.5), (1.5, 1.0))
  wait(500ms)
  expect measured(tab) == ["1.5", "1"] and shows_ball_at(tab, 1.5, 1.0)
  drag(tab, (9.0, 2.5), (8.0, 4.0))
  expect measured(tab) == ["8", "4"]
  add(tab, "blue gel", [5.0, 2.5, 2.0, 2.0])
  carry(tab, (5.5, 2.5), (4.5, 2.0))
  point(tab, (3.5, 3.0))
  wait(500ms)
  expect color_on(tab, "#scenery", 3.0, 3.0).b > 200 and color_on(tab, "#scenery", 5.0, 2.5).b < 130
  tab.pointer_up()
  expect measured(tab) == ["3", "3", "2", "2"]
  tab.click("Undo")
  expect measured(tab) == ["5", "2.5", "2", "2"]
}

test "a corner resizes a piece about its center, even if the corner is off the table" {
  tab = open_game()
  edit_new_hole(tab)
  tab.click("Add custard")
  drag(tab, (6.0, 4.9), (6.5, 2.9))
  expect measured(tab) == ["5", "2.5", "3", "2"]
  drag(tab, (3.5, 1.5), (7.0, 1.0))
  expect measured(tab) == ["5", "2.5", "0.5", "3"]
}

test "a drag can't take a center off the table" {
  tab = open_game()
  edit_new_hole(tab)
  drag(tab, (9.0, 2.5), (11.0, -0.5))
  expect measured(tab) == ["10", "0"] and tab.is_visible("The cup isn't on the fairway.")
}

test "a press picks what's on top, but a covered piece can be selected and moved by its middle" {
  tab = open_game()
  edit_new_hole(tab)
  add(tab, "post", [6.0, 2.5])
  add(tab, "custard", [5.0, 2.5, 1.0, 1.0])
  add(tab, "berry gel", [5.0, 3.0, 4.0, 4.0])
  drag(tab, (6.0, 2.5), (6.0, 2.5))
  expect measured(tab) == ["6", "2.5"]
  drag(tab, (5.0, 2.5), (5.0, 2.5))
  expect measured(tab) == ["5", "3", "4", "4"]
  tab.type("Selected", "2. Custard")
  drag(tab, (5.0, 2.5), (2.5, 1.0))
  expect measured(tab) == ["2.5", "1", "1", "1"]
}

test "a tap keeps the par, and so does a drag that comes back or is called off" {
  tab = open_game()
  new_hole(tab)
  putt(tab, 0, 41)
  tab.click("Edit")
  drag(tab, (9.0, 2.5), (9.04, 2.5))
  carry(tab, (9.0, 2.5), (7.0, 2.5))
  point(tab, (9.0, 2.5))
  tab.pointer_up()
  carry(tab, (9.0, 2.5), (7.0, 2.5))
  tab.press("escape")
  tab.pointer_up()
  expect measured(tab) == ["9", "2.5"] and par(tab) == "1" and tab.is_disabled("Undo")
}

test "losing the focus, opening the scorecard or switching to play calls a drag off" {
  set_time_limit(120s)
  tab = open_game()
  new_hole(tab)
  putt(tab, 0, 41)
  tab.click("Edit")
  carry(tab, (9.0, 2.5), (7.0, 2.5))
  expect measured(tab) == ["7", "2.5"]
  key: Str? = each(none, "s", "e")
  if key is some(pressed) { tab.press(pressed) } else { lose_focus(tab) }
  tab.pointer_up()
  if key == "s" { tab.click("Close") }
  if key == "e" {
    expect tally(tab) == ["1", "0", "0"] and lie(tab) == "The ball is on turf, 8.0 m from the cup."
  } else {
    expect measured(tab) == ["9", "2.5"] and par(tab) == "1" and tab.is_disabled("Undo")
  }
}

fn edit_on_phone() -> BrowserTab {
  tab = open_phone()
  edit_new_hole(tab)
  tab
}

fn touch(tab: BrowserTab, from: (F64, F64), to: (F64, F64), finger: Int = 1) {
  ((from_x, from_y), (to_x, to_y)) = (pixel_of(tab, from.0, from.1), pixel_of(tab, to.0, to.1))
  tab.finger_down(css("#green"), from_x, from_y, finger: finger)
  tab.finger_move(css("#green"), to_x, to_y, finger: finger)
}

test "on a phone, a pool can be added and dragged with the whole green in view" {
  tab = edit_on_phone()
  expect is_in_view(tab, "#green", 390, 800) and is_in_view(tab, ".pieces", 390, 800)
  tab.tap("Add blue gel")
  touch(tab, (5.0, 1.5), (7.0, 2.0))
  expect is_in_view(tab, "#green", 390, 800)

  // A second finger doesn't take over, and a canceled touch moves nothing.
  touch(tab, (1.0, 2.5), (2.0, 2.5), finger: 2)
  tab.finger_up(finger: 2)
  tab.finger_up()
  touch(tab, (7.0, 3.0), (4.0, 3.0))
  tab.cancel_touch()
  tab.reload()
  expect measured(tab) == ["1", "2.5"]
  tab.type("Selected", "1. Blue gel")
  expect measured(tab) == ["7", "3", "2", "6"]
}

test "a number that's typed and not entered goes to its own piece when another is touched" {
  tab = edit_on_phone()
  add(tab, "post", [3.0, 1.0])
  tab.type("Y (m)", "4")
  tab.scroll_by(css("html"), 0.0, -2000.0)
  touch(tab, (9.0, 2.5), (9.0, 2.5))
  tab.finger_up()
  tab.focus("Name")
  expect measured(tab) == ["9", "2.5"]
  tab.type("Selected", "1. Post")
  expect measured(tab) == ["3", "4"]
}
