// A ball that has settled on a slope doesn't hold up play.
import test_tabs { BrowserTab, becomes_true, wait }
import ./maker { add, edit_new_hole, par }
import ./player { comes_to, lie, open_game, putt, shows_ball_at, strike, tally }

with test_tabs

fn play_slopes(slopes: [[F64; 6]]) -> BrowserTab {
  tab = open_game(width: 900, height: 620)
  edit_new_hole(tab)
  for numbers in slopes { add(tab, "slope", numbers) }
  tab.click("Play")
  tab
}

test "in a valley, the shot is over soon after the ball settles, and the next putt earns a par" {
  set_time_limit(120s)
  tab = play_slopes([[4.0, 2.5, 2.0, 5.0, 0.0, 2.0], [6.0, 2.5, 2.0, 5.0, 180.0, 2.0]])
  strike(tab, 0, 25)

  // It has stopped and turned back several times by now.
  expect not comes_to(tab, "Safe on turf", within: 6s)
  expect comes_to(tab, "Safe on turf", within: 2s) and tab.is_enabled("Move ball")
  expect lie(tab) == "The ball is on turf, 4.0 m from the cup."
  wait(500ms)
  expect shows_ball_at(tab, 5.0, 2.5)
  putt(tab, 0, 41)
  expect tally(tab) == ["2", "2", "0"]
}

const valley_link = "/#hole=wQmChIPfMD5tPrZJTXkgaG9sZSAxgsB_5bGiAvwByvgAGBkAGCkChN8wdFRZzoXdogIIQR-Hgout-LIYUBgywwHUgv9umPsYZBgoABSCi634shh4GDLDAdSC_26Y-xhkGCgYtBSCi634shQYMoKLrfiyGLQYMgY"

test "a link to that valley that was sent earlier opens, and its Show me doesn't wait either" {
  set_time_limit(120s)
  tab = open_game(width: 900, height: 620, address: valley_link)
  expect par(tab) == "2"
  tab.click("Show me")
  expect comes_to(tab, "Par", within: 16s)
  expect becomes_true(4s, () => tab.is_visible("Show me"))
}

test "one slope that's as strong as the turf's drag doesn't hold up play" {
  set_time_limit(120s)
  tab = play_slopes([[5.0, 2.5, 2.0, 5.0, 180.0, 1.0]])
  strike(tab, -10, 25)
  expect comes_to(tab, "Safe on turf", within: 4s)
    and lie(tab) == "The ball is on turf, 5.0 m from the cup."
}

test "a ball that's slow but still on its way rolls on" {
  set_time_limit(120s)
  tab = play_slopes([[5.0, 2.5, 10.0, 5.0, 0.0, 1.0]])
  strike(tab, 0, 3)
  expect not comes_to(tab, "Hole in one!", within: 26s)
  expect comes_to(tab, "Hole in one!", within: 1s) and lie(tab) == "The ball is in the cup."
}
