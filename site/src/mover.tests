// Moving the ball, to practice a putt.
import test_tabs { BrowserTab, css, wait }
import ./maker { add, copy_link, edit_new_hole, enter, measured, new_hole, par }
import ./player {
  comes_to, heading, is_in_view, lie, move_ball, on_card, open_game, open_phone, pixel_of, point,
  putt, set_aim, shown_aim, shows_ball_at, standing, tally, wait_out_shot,
}
import ./rules/card { one_putt_to, saved_card }

with test_tabs

fn on_turf(meters: Str) -> Text { "The ball is on turf, {meters} m from the cup." }

// Practice on hole 1, which has a score of 3.
fn open_practice() -> BrowserTab {
  tab = open_game()
  tab.store(:local, "card", saved_card(round: [(1, 3)], bests: [(1, 3)]))
  tab.reload()
  tab.click("Hole 1")
  tab
}

test "it isn't offered for the round, but is in practice unless the ball is rolling" {
  tab = open_game()
  expect not tab.is_visible("Move ball")
  for strength in [25, 39] {
    putt(tab, -3, strength)
    expect not tab.is_visible("Move ball")
  }

  expect on_card(tab, 1) == ["3", "3"]
  tab.click("Restart hole")
  expect tab.is_enabled("Move ball") and not tab.is_visible("Back to the tee")
  tab.click("Putt")
  expect tab.is_disabled("Move ball")
}

test "a fresh try begins from the place, Restart returns there, and Back to the tee forgets it" {
  tab = open_practice()
  putt(tab, -3, 25)
  move_ball(tab, 7.0, 2.1)
  expect tally(tab) == ["2", "0", "0"] and lie(tab) == on_turf("1.5")
  expect shown_aim(tab) == ["0°", "1.5 m/s"] and shows_ball_at(tab, 7.0, 2.1)
  expect heading(tab) == ["1. First Dip Practice Ball moved"]
  putt(tab, 0, 10)
  expect lie(tab) == on_turf("1.0")
  tab.click("Restart hole")
  expect tally(tab) == ["2", "0", "0"] and lie(tab) == on_turf("1.5")
  tab.click("Back to the tee")
  expect lie(tab) == on_turf("7.1") and heading(tab) == ["1. First Dip Practice"]
  tab.click("Restart hole")
  expect lie(tab) == on_turf("7.1") and on_card(tab, 1) == ["3", "3"]
}

test "a sinking is judged from the place, calling off changes nothing, and leaving forgets it" {
  set_time_limit(120s)
  tab = open_practice()
  move_ball(tab, 7.0, 2.1)
  putt(tab, 180, 20)
  expect tab.texts(css(".caddie h2, .caddie .advice"))
    == ["Too timid", "Safe at 180°: 0.3 to 1.6, 3.2 to 4.6, 5.8 to 6.0 m/s."]
  expect tab.has_text(css(".readout"), "sinking on cornstarch")
  expect tally(tab) == ["2", "2", "1"] and shows_ball_at(tab, 7.0, 2.1)
  before = standing(tab)
  for way_out in 0..3 {
    tab.click("Move ball")
    for key in ["space", "up", "left"] { tab.press(key) }
    expect tab.is_disabled("Putt") and tab.value("X (m)") == "7" and tab.value("Y (m)") == "2.1"
    if way_out > 0 { tab.type("X (m)", "8") }
    if way_out < 2 { tab.press("escape") } else { tab.click("Cancel") }
    expect standing(tab) == before and not tab.is_visible("Cancel") and tab.is_enabled("Putt")
  }

  tab.click("Hole 2")
  tab.click("Hole 1")
  expect lie(tab) == on_turf("7.1") and heading(tab) == ["1. First Dip Practice"]
}

test "a typed place goes to the nearest step, can be on a gel, and leaves the tee where it is" {
  set_time_limit(120s)
  tab = open_game()
  edit_new_hole(tab)
  add(tab, "blue gel", [5.0, 2.5, 2.0, 6.0])
  expect not tab.is_visible("Move ball")
  tab.click("Play")
  move_ball(tab, 5.02, 2.48)
  expect shows_ball_at(tab, 5.0, 2.5) and heading(tab) == ["My hole 1 Ball moved"]
  tab.click("Move ball")
  expect tab.value("X (m)") == "5" and tab.value("Y (m)") == "2.5"
  tab.click("Cancel")
  putt(tab, 0, 25)
  expect tab.texts(css(".caddie h2")) == ["Too bold"] and tab.has_text(css(".caddie"), "At 0.0 m")
  putt(tab, 0, 15)
  expect tally(tab) == ["–", "3", "1"] and lie(tab) == on_turf("2.5")
  tab.click("Edit")
  tab.type("Selected", "Tee")
  expect measured(tab) == ["1", "2.5"]
  tab.click("Play")
  wait(500ms)
  expect shows_ball_at(tab, 1.0, 2.5) and heading(tab) == ["My hole 1"]
}

test "on a link's hole, Show me plays from the tee and comes back, and a reload forgets the place" {
  set_time_limit(120s)
  maker = open_game()
  edit_new_hole(maker)
  add(maker, "custard", [5.0, 2.5, 2.0, 6.0])
  maker.click("Play")
  for strength in [25, 43] { putt(maker, 0, strength) }
  address = copy_link(maker)
  maker.close()

  tab = open_game(address: address, browser: "friend")
  move_ball(tab, 7.0, 2.5)
  putt(tab, 0, 10)
  expect tally(tab) == ["3", "1", "0"] and lie(tab) == on_turf("1.5")
  before = standing(tab)
  tab.click("Move ball")
  tab.click("Show me")
  expect lie(tab) == on_turf("8.0")
    and tab.is_disabled("Move ball")
    and not tab.is_visible("Cancel")
  for title in ["Too timid", "Par"] { expect comes_to(tab, title) }
  wait(4s)
  expect standing(tab) == before and tab.stored_keys(:local).is_empty()
  tab.click("Restart hole")
  expect lie(tab) == on_turf("2.0")
  tab.reload()
  expect lie(tab) == on_turf("8.0") and heading(tab) == ["My hole 1"]
}

fn tap(tab: BrowserTab, x: F64, y: F64) {
  (across, down) = pixel_of(tab, x, y)
  tab.finger_down(css("#green"), across, down)
  tab.finger_up()
  wait(500ms)
}

// The place that Move ball offers, which is where the ball lies.
fn place_of_ball(tab: BrowserTab) -> List<Text> {
  tab.click("Move ball")
  place = [tab.value("X (m)"), tab.value("Y (m)")]
  tab.click("Cancel")
  place
}

test "on a phone the whole green is in view for the tap, and the next drag putts as usual" {
  set_time_limit(120s)
  (width, height) = each((390, 800), (800, 390))
  tab = open_phone(width: width, height: height)
  new_hole(tab)
  tab.tap("Move ball")
  expect is_in_view(tab, "#green", width, height) and is_in_view(tab, ".mover", width, height)
  tap(tab, 5.0, 2.5)
  expect tally(tab) == ["–", "0", "0"] and lie(tab) == on_turf("4.0")
  expect is_in_view(tab, ".hole-heading", width, height)
  expect place_of_ball(tab) == ["5", "2.5"]

  ((from_x, from_y), (to_x, to_y)) = (pixel_of(tab, 5.0, 2.5), pixel_of(tab, 4.0, 2.5))
  tab.finger_down(css("#green"), from_x, from_y)
  tab.finger_move(css("#green"), to_x, to_y)
  tab.finger_up()
  expect tally(tab) == ["–", "1", "0"] and shown_aim(tab)[0] == "0°"

  // The middle would be the same whichever way the table lay.
  wait_out_shot()
  tab.tap("Move ball")
  tap(tab, 9.4, 1.5)
  expect place_of_ball(tab) == ["9.4", "1.5"]
}

test "a click puts the ball down, and doesn't putt even if it goes on into a drag" {
  tab = open_practice()
  for (x, ball_is) in [(4.5, "7.1"), (7.0, "1.5")] {
    tab.click("Move ball")
    point(tab, (x, 2.1))
    tab.pointer_down()
    point(tab, (2.0, 2.1))
    tab.pointer_up()
    wait(500ms)
    expect tally(tab) == ["2", "0", "0"] and lie(tab) == on_turf(ball_is)
  }

  expect shown_aim(tab) == ["0°", "1.5 m/s"]
  tab.press("space")
  expect tally(tab) == ["2", "1", "0"]
}

test "a place that can't be a lie is refused with the reason, and another can be chosen" {
  set_time_limit(120s)
  tab = open_practice()
  putt(tab, -3, 25)
  tab.click("Move ball")
  before = standing(tab)
  for (x, y, reason) in [
    ("4.5", "2.5", "That's on cornstarch, which can't hold a ball."),
    ("8.5", "2.2", "That's over the cup."),
    ("0.1", "0.1", "That isn't on the fairway."),
    ("0.3", "2.5", "That's too close to a rail or a post."),
    ("-70", "1e30", "That isn't on the fairway."),
  ] {
    tab.type("X (m)", x)
    tab.type("Y (m)", y)
    tab.press("enter")
    expect tab.texts(css(".mover p")) == [reason] and standing(tab) == before
  }

  tab.type("X (m)", "")
  expect tab.is_disabled("Move")
  tab.type("X (m)", "7")
  tab.type("Y (m)", "2.1")
  tab.press("enter")
  expect lie(tab) == on_turf("1.5")
  tab.click("Move ball")
  expect tab.texts(css(".mover p")) == ["Click or tap the green, or type the place."]
}

test "a moved ball's drop sets no best, Play again repeats it, and the tee can set one again" {
  set_time_limit(120s)
  tab = open_practice()
  move_ball(tab, 7.0, 2.1)
  putt(tab, 0, 20)
  expect tab.texts(css(".holed > *"))
    == ["Holed!", "A moved ball sets no best score.", "Play again"]
  expect on_card(tab, 1) == ["3", "3"]

  // The panel would be in the way of a tap.
  before = standing(tab)
  tab.click("Move ball")
  expect tab.count(css(".holed")) == 0
  tab.press("escape")
  expect standing(tab) == before
  tab.click("Play again")
  expect tally(tab) == ["2", "0", "0"] and lie(tab) == on_turf("1.5")
  tab.click("Back to the tee")
  putt(tab, -3, 39)
  expect on_card(tab, 1) == ["3", "1"]
}

test "a moved ball earns no par, even with a putt that would drop from the tee" {
  set_time_limit(120s)
  tab = open_game()
  new_hole(tab)
  move_ball(tab, 1.1, 2.5)
  putt(tab, 0, 41)
  expect tab.texts(css(".holed > *")) == ["Holed!", "A moved ball earns no par.", "Play again"]
  expect par(tab) == "–" and not tab.is_visible("Copy link")
  tab.click("Back to the tee")
  for strength in [30, 27] { putt(tab, 0, strength) }
  expect par(tab) == "2"
  move_ball(tab, 1.0, 2.5)
  putt(tab, 0, 41)
  expect tally(tab) == ["2", "1", "0"] and lie(tab) == "The ball is in the cup."
}

test "putts from a moved ball go as they do from the same lie in a round" {
  set_time_limit(120s)
  (moved, played) = (open_game(), open_game(browser: "other"))
  moved.store(:local, "card", saved_card(round: [(5, 3)]))
  moved.click("Hole 5")
  move_ball(moved, 3.0, 1.5)
  played.store(:local, "card", saved_card(half_played: [(5, one_putt_to(3.0, 1.5))]))
  played.click("Hole 5")

  // The place is on the slope, and one of these sinks.
  told = css(".caddie, .readout")
  for (line, strength) in [(20, 10), (-150, 40), (170, 25)] {
    expect shown_aim(moved) == shown_aim(played)
    for tab in [moved, played] { putt(tab, line, strength) }
    expect (lie(moved), moved.texts(told)) == (lie(played), played.texts(told))
  }

  expect tally(moved) == ["2", "4", "1"] and tally(played) == ["2", "5", "1"]
}

test "moving and putting leave the saved round alone, with its half-played hole" {
  set_time_limit(120s)
  tab = open_practice()
  tab.click("Hole 2")
  for strength in [40, 10] { putt(tab, 0, strength) }
  (half_played, saved) = (tally(tab) + [lie(tab)], tab.stored(:local, "card"))
  tab.click("Hole 1")
  move_ball(tab, 7.0, 2.1)
  for line in [180, 0] { putt(tab, line, 20) }
  tab.click("Move ball")
  tab.click("Hole 2")
  expect tally(tab) + [lie(tab)] == half_played and tab.stored(:local, "card") == saved
  expect not tab.is_visible("Move") and tab.is_enabled("Putt")
}

type Stage = choosing | moved | rolling

test "a new round in another tab puts a moved ball back on the tee, where it counts as usual" {
  set_time_limit(120s)
  (one, other) = (open_practice(), open_game())
  move_ball(one, 7.0, 2.1)
  set_aim(one, 0, 20)
  match each(Stage.all) {
    :choosing => one.click("Move ball")
    :moved => {}
    :rolling => one.click("Putt")
  }

  for button in ["Scorecard", "New round", "Start again"] { other.click(button) }
  wait(4s)
  expect heading(one) == ["1. First Dip"] and lie(one) == on_turf("7.1")
  putt(one, -3, 25)
  expect tally(other) == ["2", "2", "1"] and on_card(other, 1) == ["", "3"]
}

test "a new name from another tab keeps a moved ball's try, and a new layout ends it" {
  set_time_limit(120s)
  one = open_game()
  new_hole(one)
  move_ball(one, 7.0, 2.5)
  putt(one, 0, 10)
  other = open_game()
  other.click("Edit")
  enter(other, "Name", "Other")
  expect heading(one) == ["Other Ball moved"]
  expect tally(one) == ["–", "1", "0"] and lie(one) == on_turf("1.5")
  other.click("Add post")
  expect heading(one) == ["Other"] and tally(one) == ["–", "0", "0"] and lie(one) == on_turf("8.0")
}

test "a tab that missed a new round doesn't count its moved ball in it" {
  tab = open_practice()
  move_ball(tab, 7.0, 2.1)
  tab.store(:local, "card", saved_card(bests: [(1, 3)]), is_heard: false)
  putt(tab, 0, 20)
  expect tally(tab) == ["2", "0", "0"] and lie(tab) == on_turf("7.1")
  expect on_card(tab, 1) == ["", "3"]
}

test "Restart returns to the place while a ball rolls, or while another place is being chosen" {
  tab = open_practice()
  move_ball(tab, 7.0, 2.1)
  tab.click(each("Putt", "Move ball"))
  tab.press("r")
  wait(4s)
  expect tally(tab) == ["2", "0", "0"] and lie(tab) == on_turf("1.5") and tab.is_enabled("Putt")
}
