import test_tabs { BrowserTab, TestColor, css, wait }
import ./player { is_orange, open_game, putt, set_aim }

with test_tabs

// The pixel for a distance in meters and a speed in meters a second, on an axis of 10 m.
fn pixel(tab: BrowserTab, distance: F64, speed: F64) -> (F64, F64) {
  box = tab.bounding_box(css("#strip"))
  (40.0 + (box.width - 56.0) * distance / 10.0, 4.0 + (box.height - 40.0) * (1.0 - speed / 6.5))
}

fn color(tab: BrowserTab, distance: F64, speed: F64) -> TestColor {
  (x, y) = pixel(tab, distance, speed)
  tab.color_at(css("#strip"), x, y)
}

fn zone(tab: BrowserTab, distance: F64, speed: F64) -> Text {
  found = color(tab, distance, speed)
  if found.g > found.r { "firm" } else if found.g > found.b * 3 / 2 { "bogging" } else { "sinking" }
}

fn is_curve(color: TestColor) -> Bool {
  min(color.r, min(color.g, color.b)) > 200 and color.a > 200
}

fn caption(tab: BrowserTab) -> List<Text> { tab.texts(css(".strip figcaption > *")) }

test "cornstarch is red at the bottom and a gel at the top, each from its own thresholds" {
  tab = open_game()
  tab.click("Hole 3")
  set_aim(tab, 0, 5)
  wait(500ms)
  expect [0.8, 1.2, 1.8, 2.2].map(speed => zone(tab, 1.5, speed))
    == ["sinking", "bogging", "bogging", "firm"]
  expect [1.8, 2.2, 3.6].map(speed => zone(tab, 5.3, speed)) == ["firm", "bogging", "sinking"]
  expect zone(tab, 6.8, 5.0) == "firm"
}

test "the ground ends at the rail that the line runs into" {
  tab = open_game()
  set_aim(tab, 0, 30)
  wait(500ms)

  // The rail is 8.3 m from the tee, less the ball's radius.
  expect color(tab, 8.26, 5.0) == TestColor { r: 217, g: 165, b: 102, a: 255 }
  expect color(tab, 8.0, 5.0).a > 0 and color(tab, 8.5, 5.0).a == 0
}

test "an aim plots its first 2.5 m, and the shot plots the rest" {
  tab = open_game()
  set_aim(tab, 0, 40)
  wait(500ms)
  expect caption(tab) == ["Along your line", "0.0 m · 4.0 m/s · firm on turf"]

  // After 1 m of turf the speed is √14, and 6 m along it's about √5.
  expect is_orange(color(tab, 0.0, 4.0)) and is_curve(color(tab, 1.0, 3.74))
  expect not is_curve(color(tab, 6.0, 2.24))
  putt(tab, 0, 40)
  expect is_curve(color(tab, 1.0, 3.74)) and is_curve(color(tab, 6.0, 2.24))
}

test "a failed curve stays on the strip only while the line is the same" {
  tab = open_game()
  putt(tab, 0, 20)
  set_aim(tab, 0, 50)
  wait(500ms)
  expect color(tab, 1.0, 1.41).a > color(tab, 1.0, 3.0).a + 40
  set_aim(tab, 5, 50)
  wait(500ms)
  expect color(tab, 1.0, 1.41) == color(tab, 1.0, 3.0)
}

test "a sunken shot ends where it sank, and can be read back with the pointer" {
  tab = open_game()
  putt(tab, 0, 20)

  // The pool begins at x = 3.17, which is 1.77 m from the tee, where the ball has √0.46 m/s left.
  expect caption(tab) == ["Your shot", "1.8 m · 0.6 m/s · sinking on cornstarch"]
  (x, y) = pixel(tab, 1.0, 3.0)
  tab.point_at(css("#strip"), x, y)
  expect caption(tab) == ["Your shot", "1.0 m · 1.4 m/s · firm on turf"]
  tab.hover("Putt")
  expect caption(tab) == ["Your shot", "1.8 m · 0.6 m/s · sinking on cornstarch"]
}

test "the ribbon has each ground's color, and the cup's slot is as tall as the speeds that drop" {
  tab = open_game()
  expect color(tab, 0.2, -0.5) == TestColor { r: 63, g: 157, b: 92, a: 255 }
  expect color(tab, 2.0, -0.5) == TestColor { r: 244, g: 239, b: 228, a: 255 }
  expect color(tab, 7.1, 1.4) == TestColor { r: 14, g: 11, b: 16, a: 255 }
  expect color(tab, 7.1, 2.6).a < 100
}

test "the curve is only drawn as far as the ball has rolled" {
  tab = open_game()
  set_aim(tab, 0, 40)
  tab.click("Putt")
  wait(1s)
  expect is_curve(color(tab, 1.0, 3.74)) and not is_curve(color(tab, 6.0, 2.24))
}
