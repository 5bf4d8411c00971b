import test_tabs { css }
import ./player { open_game, putt, set_aim }

with test_tabs

test "every hole displays the same thresholds" {
  tab = open_game()
  for number in 1..=9 {
    tab.click("Hole {number}")
    expect tab.texts(css(".legend strong")) == ["Cornstarch", "Custard", "Blue gel", "Berry gel"]
    expect tab.texts(css(".legend li small")) == [
      "sinks under 1.0 · bogs down · firm from 2.0",
      "sinks under 2.0 · bogs down · firm from 3.0",
      "firm under 2.0 · bogs down · sinks from 2.5",
      "firm under 3.5 · bogs down · sinks from 4.0",
    ]
  }
}

test "at 3.7 m/s the needle is in the band that each material has for that speed" {
  tab = open_game()
  set_aim(tab, 0, 37)
  for i, footing in ["firm", "firm", "sinking", "bogging"] {
    needle = tab.bounding_box(css(".legend li:nth-child({i + 1}) i"))
    band = tab.bounding_box(css(".legend li:nth-child({i + 1}) .band-{footing}"))
    expect band.x < needle.x and needle.x + needle.width < band.x + band.width
  }
}

test "the material that swallowed the ball is picked out" {
  tab = open_game()
  expect tab.count(css(".underfoot")) == 0
  putt(tab, 0, 20)
  expect tab.texts(css(".underfoot strong")) == ["Cornstarch"]
}
