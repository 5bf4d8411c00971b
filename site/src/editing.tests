// Editing by the fields and the keys.
import test_tabs { BrowserTab, css, wait }
import ./maker {
  add, edit_new_hole, enter, link_to, listed, measure_out, measured, new_hole, par, parts,
}
import ./player {
  color_on, heading, lie, open_game, putt, shows_ball_at, strike, tally, wait_out_shot,
}
import ./rules/link { creme }

with test_tabs

test "an edit clears the par, Undo brings it back, and the front pool is the one that counts" {
  set_time_limit(120s)
  tab = open_game()
  new_hole(tab)
  putt(tab, 0, 41)
  tab.click("Edit")
  expect par(tab) == "1" and tab.is_disabled("Undo")
  add(tab, "blue gel", [5.0, 2.5, 2.0, 6.0])
  wait(500ms)
  expect par(tab) == "–" and color_on(tab, "#scenery", 5.0, 2.5).b > 200
  expect not tab.is_visible("Copy link")
  tab.click("Undo")
  wait(500ms)
  expect par(tab) == "1" and color_on(tab, "#scenery", 5.0, 2.5).b < 130
  expect tab.is_visible("Copy link")

  add(tab, "blue gel", [5.0, 2.5, 2.0, 6.0])
  tab.click("Play")
  putt(tab, 0, 41)
  expect tab.is_visible("Too bold")
    and tally(tab) == ["–", "2", "1"]
    and shows_ball_at(tab, 1.0, 2.5)
  tab.click("Edit")
  add(tab, "turf island", [5.0, 2.5, 3.0, 1.0])
  expect tab.is_disabled("Bring to front")
  tab.click("Play")
  putt(tab, 0, 41)
  expect tally(tab) == ["1", "1", "0"]

  tab.click("Edit")
  tab.type("Selected", "1. Blue gel")
  tab.click("Bring to front")
  expect par(tab) == "–" and parts(tab) == ["Tee", "Cup", "1. Turf island", "2. Blue gel"]
  expect measured(tab) == ["5", "2.5", "2", "6"]
  tab.click("Play")
  putt(tab, 0, 41)
  expect tally(tab) == ["–", "2", "1"]
}

test "a slope helps a putt along, and turns it back once it's turned round" {
  set_time_limit(120s)
  tab = open_game()
  edit_new_hole(tab)
  add(tab, "slope", [4.0, 2.5, 2.0, 5.0, 0.0, 2.0])
  tab.click("Play")
  putt(tab, 0, 30)
  expect tally(tab) == ["1", "1", "0"]
  tab.click("Edit")
  enter(tab, "Pulls toward (°)", "180")
  expect par(tab) == "–"
  tab.click("Play")
  putt(tab, 0, 30)
  expect lie(tab) == "The ball is on turf, 6.8 m from the cup."
  tab.click("Restart hole")
  putt(tab, 0, 50)
  expect tally(tab) == ["1", "1", "0"]
}

test "play is refused with the reason, and the hole is kept all the same" {
  set_time_limit(120s)
  tab = open_game()
  edit_new_hole(tab)
  add(tab, "custard", [1.0, 2.5, 1.0, 1.0])
  expect_refusal(tab, "The tee is on custard, which can't hold a ball.")
  tab.reload()
  tab.type("Selected", "1. Custard")
  expect measured(tab) == ["1", "2.5", "1", "1"]
  tab.click("My holes")
  tab.click("Play My hole 1")
  expect tab.texts(css(".tip.danger")) == ["The tee is on custard, which can't hold a ball."]

  tab.click("Remove")
  add(tab, "berry gel", [1.0, 2.5, 1.0, 1.0])
  tab.click("Play")
  putt(tab, 0, 41)
  expect tab.has_text(css(".caddie"), "At 0.0 m it was doing 4.1 m/s, and berry gel gives way")
  tab.click("Edit")
  add(tab, "post", [9.0, 2.8])
  expect measured(tab) == ["9", "2.8"]
  expect_refusal(tab, "The cup has to be 0.2 m clear of rails and posts.")
  tab.click("Remove")
  tab.type("Selected", "Cup")
  measure_out(tab, [1.9, 2.5])
  expect_refusal(tab, "The tee and the cup have to be at least 1 m apart.")
  measure_out(tab, [2.0, 2.5])
  tab.click("Play")
  expect lie(tab) == "The ball is on berry gel, 1.0 m from the cup."
}

fn expect_refusal(tab: BrowserTab, reason: Str) {
  tab.click("Play")
  expect tab.is_visible("This hole can't be played yet. {reason}") and not tab.is_visible("Putt")
  expect tab.texts(css(".tip.danger")) == [reason]
  wait(6s)
}

test "typed numbers go to the nearest step, and one that's out of range changes nothing" {
  set_time_limit(120s)
  tab = open_game()
  edit_new_hole(tab)
  add(tab, "slope", [10.0, 0.02, 0.5, 9.98, 270.0, 0.5])
  expect measured(tab) == ["10", "0", "0.5", "10", "-90", "0.5"]
  measure_out(tab, [10.05, -0.05, 0.45, 10.05, 400.0, 3.1])
  enter(tab, "Width (m)", "")
  tab.focus("Name")
  expect measured(tab) == ["10", "0", "0.5", "10", "-90", "0.5"]
  expect tab.is_visible("Pull (m/s²) has to be from 0.5 to 3.")
}

test "a slope's direction is shown from -179° to 180°" {
  tab = open_game()
  edit_new_hole(tab)
  tab.click("Add slope")
  for (typed, shown) in [("-180", "180"), ("181", "-179"), ("360", "0")] {
    enter(tab, "Pulls toward (°)", typed)
    expect tab.value("Pulls toward (°)") == shown
  }
}

test "a name has 1 to 30 characters, and neither it nor undoing it costs a par" {
  set_time_limit(120s)
  tab = open_game()
  edit_new_hole(tab)
  enter(tab, "Name", "é".repeat(30))
  for refused in [" ", "a".repeat(31)] { enter(tab, "Name", refused) }
  expect tab.value("Name") == "é".repeat(30) and tab.is_visible("A name has 1 to 30 characters.")
  tab.click("Play")
  putt(tab, 0, 41)
  tab.click("Edit")
  enter(tab, "Name", "Some more")
  expect heading(tab) == ["Some more"] and par(tab) == "1"
  for _ in 0..2 { tab.click("Undo") }
  expect tab.value("Name") == "My hole 1" and tab.is_disabled("Undo")
  tab.reload()
  expect listed(tab) == ["My hole 1: 1"]
}

test "a 17th piece is refused, and isn't a step to undo" {
  set_time_limit(120s)
  tab = open_game()
  edit_new_hole(tab)
  for _ in 0..16 { tab.click("Add post") }
  full = parts(tab)
  tab.click("Add custard")
  expect full.size == 18 and parts(tab) == full
  expect tab.is_visible("A hole can't have more than 16 pieces.")
  tab.press("ctrl+z")
  expect parts(tab) == full[..17] and measured(tab) == ["1", "2.5"]
}

test "Undo starts afresh on another hole, or once the hole has been left" {
  tab = open_game()
  edit_new_hole(tab)
  tab.click("Add post")
  edit_new_hole(tab)
  expect tab.is_disabled("Undo")
  tab.click("Add slope")
  tab.click("Hole 1")
  tab.click("My holes")
  tab.click("Edit My hole 2")
  expect tab.is_disabled("Undo") and parts(tab) == ["Tee", "Cup", "1. Slope"]
}

test "E switches between editing and playing, and no key putts or undoes from the wrong side" {
  tab = open_game()
  edit_new_hole(tab)
  tab.click("Add slope")
  for key in ["space", "r", "up"] { tab.press_in(css("#green"), key) }
  for key in ["s", "e"] { tab.press_in("Selected", key) }
  expect tab.count(css("dialog")) == 0 and tab.is_visible("Play")
  tab.press_in(css("#green"), "e")
  tab.press("ctrl+z")
  expect tally(tab) == ["–", "0", "0"]
  tab.press("space")
  expect tally(tab) == ["–", "1", "0"]
  tab.press("e")
  wait_out_shot()
  expect parts(tab).size == 3 and par(tab) == "–" and tab.stored(:local, "card") is none
}

test "an edit in another tab ends a try at the old layout, and can't be undone from here" {
  set_time_limit(120s)
  one = open_game()
  edit_new_hole(one)
  add(one, "post", [5.0, 1.0])
  other = open_game()
  one.click("Play")
  strike(one, 0, 41)
  other.click("Add blue gel")
  wait_out_shot()
  expect tally(one) == ["–", "0", "0"] and color_on(one, "#scenery", 5.0, 2.5).b > 200
  one.click("Edit")
  expect one.is_disabled("Undo") and other.is_enabled("Undo")

  // Work on some other hole is no reason to forget.
  edit_new_hole(one)
  expect other.is_enabled("Undo")
}

test "no run of clicks and keys breaks the editor, or a hole from a link" {
  set_time_limit(120s)
  tab = open_game(address: link_to(creme))
  if each(true, false) {
    tab.click("Keep a copy")
    tab.click("Edit")
  }

  tab.run_random_steps(60)
}
