// What's in view on a small screen.
import test_tabs { BrowserTab, css }
import ./player { open_game, putt }

with test_tabs

fn is_in_view(tab: BrowserTab, part: Str, width: Int, height: Int) -> Bool {
  box = tab.bounding_box(css(part))
  box.x >= 0.0
    and box.y >= 0.0
    and box.x + box.width <= F64(width)
    and box.y + box.height <= F64(height)
}

test "on a phone that's held sideways, the whole green and the whole strip are in view together" {
  tab = open_game(width: 800, height: 390)
  expect is_in_view(tab, "#green", 800, 390) and is_in_view(tab, ".strip", 800, 390)
  tab.click("Hole 3")
  putt(tab, 0, 50)
  expect is_in_view(tab, "#green", 800, 390) and is_in_view(tab, ".strip", 800, 390)
}
