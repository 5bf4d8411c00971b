// How near a rail a saved lie, a tee and a moved ball can be. Hole 8's left rail is at X 0.3.
import test_tabs { css }
import ./maker { edit_new_hole, enter }
import ./player { lie, move_ball, open_game, tally, tip }
import ./rules/card { one_putt_to, saved_card }

with test_tabs

test "a saved lie can be right on a rail's edge, but not just beside it" {
  (x, strokes, meters) = each((0.3, "1", "8.7"), (0.32, "0", "8.1"))
  tab = open_game()
  tab.store(:local, "card", saved_card(half_played: [(8, one_putt_to(x, 2.5))]))
  tab.reload()
  tab.click("Hole 8")
  expect tally(tab) == ["2", strokes, "0"]
  expect lie(tab) == "The ball is on turf, {meters} m from the cup."
}

test "a tee has to be 0.2 m from the rail, and a moved ball only off its edge" {
  set_time_limit(120s)
  tab = open_game()
  edit_new_hole(tab, start_from: "A copy of 8. Trifle")
  for x in ["0.3", "0.45"] {
    enter(tab, "X (m)", x)
    expect tip(tab) == ["The tee has to be 0.2 m clear of rails and posts."]
  }

  enter(tab, "X (m)", "0.5")
  tab.click("Play")
  expect lie(tab) == "The ball is on turf, 8.5 m from the cup."
  move_ball(tab, 0.3, 2.5)
  expect tab.texts(css(".mover p")) == ["That's too close to a rail or a post."]
  move_ball(tab, 0.35, 2.5)
  tab.click("Move ball")
  expect tab.texts(css(".moved")) == ["Ball moved"] and tab.value("X (m)") == "0.35"
  expect lie(tab) == "The ball is on turf, 8.7 m from the cup."
}
