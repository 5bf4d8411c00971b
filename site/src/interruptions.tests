// What carries on when the player is interrupted.
import test_tabs { css }
import ./maker { link_to, store_holes, play_hole }
import ./player { comes_to, heading, lose_focus, open_game, point, shown_aim, tally }
import ./rules/link { creme }
import ./rules/made { SavedHole }

with test_tabs

test "a dialog or a lost focus doesn't call off Move ball or Show me" {
  set_time_limit(120s)
  tab = open_game(address: link_to(creme))
  for (button, way_out) in [("Move ball", "Cancel"), ("Show me", "Stop")] {
    tab.click(button)
    lose_focus(tab)
    tab.click("Scorecard")
    tab.click("Close")
    expect tab.is_visible(way_out) and tab.is_disabled("Putt")
  }

  expect comes_to(tab, "Too timid")
}

test "a new name from another tab doesn't call off a pull, or start Show me over" {
  set_time_limit(120s)
  tab = open_game()
  store_holes(tab, [creme])
  play_hole(tab, creme.name)
  tab.click("Show me")
  expect comes_to(tab, "Too timid")
  store_holes(tab, [SavedHole { ..creme, name: "Other" }])
  expect heading(tab) == ["Other"] and tab.texts(css(".caddie h2")) == ["Too timid"]
  tab.click("Stop")

  point(tab, (5.0, 2.5))
  tab.pointer_down()
  point(tab, (5.0, 1.5))
  store_holes(tab, [creme])
  tab.pointer_up()
  expect heading(tab) == [creme.name] and tally(tab) == ["3", "1", "0"]
  expect shown_aim(tab)[0] == "90°"
}
