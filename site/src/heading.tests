// The tip under a made hole's name.
import test_tabs { css }
import ./maker { edit_new_hole }
import ./player { lie, move_ball, open_game, putt, tip }
import ./rules/link { first_sent }

with test_tabs

test "a new hole's tip says how to edit it, then how to earn a par, and then how to share it" {
  tab = open_game()
  edit_new_hole(tab)
  expect tip(tab) == ["Drag things about, or type where they go. Any change clears the par."]
  tab.click("Play")
  expect tip(tab) == ["Hole out in 9 strokes or fewer to earn a par, and a link to share."]
  putt(tab, 0, 41)
  expect tip(tab) == ["Copy the link, and challenge a friend to match your par."]
}

test "a link's tip gives way to a moved ball's, and that to Show me's, and each comes back" {
  for_a_link = "Its maker holed this in par. Can you? Drag back on the green, and let go."
  for_a_moved_ball = "Restart returns to this place. A par only counts from the tee."
  tab = open_game(address: "/#hole={first_sent}")
  expect tip(tab) == [for_a_link]
  move_ball(tab, 7.0, 2.5)
  expect tip(tab) == [for_a_moved_ball]
  tab.click("Show me")
  expect tip(tab) == ["These are the putts that made the par. They don't count for you."]
  expect tab.texts(css(".caddie h2")) == ["How the par was made"]
  tab.click("Stop")
  expect tip(tab) == [for_a_moved_ball] and lie(tab) == "The ball is on turf, 2.0 m from the cup."
  tab.click("Back to the tee")
  expect tip(tab) == [for_a_link]
}
