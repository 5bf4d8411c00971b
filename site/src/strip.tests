import test_tabs { BrowserTab, TestColor, css, wait }
import ./rules/course
import ./rules/materials { Material }
import ./rules/vector { at }
import ./player { is_cross, is_orange, open_game, plain_color, putt, set_aim, strike }

with test_tabs

// The pixel for a distance in meters and a speed in meters a second, on an axis of 10 m.
fn pixel(tab: BrowserTab, distance: F64, speed: F64) -> (F64, F64) {
  box = tab.bounding_box(css("#strip"))
  (40.0 + (box.width - 56.0) * distance / 10.0, 4.0 + (box.height - 40.0) * (1.0 - speed / 6.5))
}

fn color(tab: BrowserTab, distance: F64, speed: F64) -> TestColor {
  (x, y) = pixel(tab, distance, speed)
  tab.color_at(css("#strip"), x, y)
}

fn zone(tab: BrowserTab, distance: F64, speed: F64) -> Text {
  found = color(tab, distance, speed)
  if found.g > found.r { "firm" } else if found.g > found.b * 3 / 2 { "bogging" } else { "sinking" }
}

fn is_curve(color: TestColor) -> Bool {
  min(color.r, min(color.g, color.b)) > 200 and color.a > 200
}

fn caption(tab: BrowserTab) -> List<Text> { tab.texts(css(".strip figcaption > *")) }

test "cornstarch is red at the bottom and a gel at the top, each from its own thresholds" {
  tab = open_game()
  tab.click("Hole 3")
  set_aim(tab, 0, 5)
  wait(500ms)
  expect [0.8, 1.2, 1.8, 2.2].map(speed => zone(tab, 1.5, speed))
    == ["sinking", "bogging", "bogging", "firm"]
  expect [1.8, 2.2, 3.6].map(speed => zone(tab, 5.3, speed)) == ["firm", "bogging", "sinking"]
  expect zone(tab, 6.8, 5.0) == "firm"
}

test "the ground ends at the rail that the line runs into" {
  tab = open_game()
  set_aim(tab, 0, 30)
  wait(500ms)

  // The rail is 8.3 m from the tee, less the ball's radius.
  expect color(tab, 8.26, 5.0) == TestColor { r: 217, g: 165, b: 102, a: 255 }
  expect color(tab, 8.0, 5.0).a > 0 and color(tab, 8.5, 5.0).a == 0
}

test "an aim plots its first 2.5 m, and the shot plots the rest" {
  tab = open_game()
  set_aim(tab, 0, 40)
  wait(500ms)
  expect caption(tab) == ["Along your line", "0.0 m · 4.0 m/s · firm on turf"]

  // After 1 m of turf the speed is √14, and 6 m along it's about √5.
  expect is_orange(color(tab, 0.0, 4.0)) and is_curve(color(tab, 1.0, 3.74))
  expect not is_curve(color(tab, 6.0, 2.24))
  putt(tab, 0, 40)
  expect is_curve(color(tab, 1.0, 3.74)) and is_curve(color(tab, 6.0, 2.24))
}

test "a failed curve stays on the strip only while the line is the same" {
  tab = open_game()
  putt(tab, 0, 20)
  set_aim(tab, 0, 50)
  wait(500ms)
  expect color(tab, 1.0, 1.41).a > color(tab, 1.0, 3.0).a + 40
  set_aim(tab, 5, 50)
  wait(500ms)
  expect color(tab, 1.0, 1.41) == color(tab, 1.0, 3.0)
}

test "a failed curve isn't drawn over ground that its ball wasn't on" {
  tab = open_game()
  tab.click("Hole 8")
  putt(tab, 81, 50)

  // The harder putt leaves the curved rail at another angle. Both are on custard at 3 m, but at
  // 6.5 m it's on berry gel, where the one that sank was on cornstarch.
  set_aim(tab, 81, 57)
  wait(500ms)
  expect color(tab, 3.0, 3.73).a > color(tab, 3.0, 5.0).a + 40
  expect ribbon(tab, 6.5) == plain_color(:berry_gel)
  expect color(tab, 6.5, 2.98) == color(tab, 6.5, 1.0)
}

test "a sunken shot ends where it sank, and can be read back with the pointer" {
  tab = open_game()
  putt(tab, 0, 20)

  // The pool begins at x = 3.17, which is 1.77 m from the tee, where the ball has √0.46 m/s left.
  expect caption(tab) == ["Your shot", "1.8 m · 0.6 m/s · sinking on cornstarch"]
  (x, y) = pixel(tab, 1.0, 3.0)
  tab.point_at(css("#strip"), x, y)
  expect caption(tab) == ["Your shot", "1.0 m · 1.4 m/s · firm on turf"]
  tab.hover("Putt")
  expect caption(tab) == ["Your shot", "1.8 m · 0.6 m/s · sinking on cornstarch"]
}

test "a sunken shot can be read back with the keys, until Escape or the next putt" {
  tab = open_game()
  putt(tab, 0, 20)
  tab.key_down(",")
  for _ in 0..7 { tab.key_repeat(",") }
  tab.key_up(",")
  expect caption(tab) == ["Your shot", "1.0 m · 1.4 m/s · firm on turf"]
  if each(true, false) { tab.press("escape") } else { tab.press("space") }
  wait(3s)
  expect caption(tab) == ["Your shot", "1.8 m · 0.6 m/s · sinking on cornstarch"]
}

// The readout, and the ground that the legend picks out.
fn reading(tab: BrowserTab) -> List<Text> { caption(tab) + tab.texts(css(".underfoot strong")) }

test "the keys find what the pointer does, at each tenth of a meter of an aim or a shot" {
  set_time_limit(120s)
  (number, strength, is_struck) = each((1, 22, true), (5, 5, true), (8, 30, false))
  tab = open_game()
  tab.click("Hole {number}")
  if is_struck { putt(tab, 0, strength) } else { set_aim(tab, 0, strength) }

  // This runs past the end of each of these curves.
  pointed = List.filled_by(20, tenths => {
    (x, y) = pixel(tab, F64(tenths) / 10.0, 3.0)
    tab.point_at(css("#strip"), x, y)
    reading(tab)
  })

  tab.hover("Putt")
  for _ in pointed { tab.press(",") }
  for wanted in pointed {
    expect reading(tab) == wanted
    tab.press(".")
  }
}

test "the ribbon has each ground's color, and the cup's slot is as tall as the speeds that drop" {
  tab = open_game()
  expect color(tab, 0.2, -0.5) == TestColor { r: 63, g: 157, b: 92, a: 255 }
  expect color(tab, 2.0, -0.5) == TestColor { r: 244, g: 239, b: 228, a: 255 }
  expect color(tab, 7.1, 1.4) == TestColor { r: 14, g: 11, b: 16, a: 255 }
  expect color(tab, 7.1, 2.6).a < 100
}

test "the curve is only drawn as far as the ball has rolled" {
  tab = open_game()
  strike(tab, 0, 40)
  wait(1s)
  expect is_curve(color(tab, 1.0, 3.74)) and not is_curve(color(tab, 6.0, 2.24))
}

fn ribbon(tab: BrowserTab, distance: F64) -> (Int, Int, Int) {
  // This is below the labels.
  (x, y) = pixel(tab, distance, 0.0)
  found = tab.color_at(css("#strip"), x, y + 18.0)
  (found.r, found.g, found.b)
}

// Each ground's zones, just under and just over each of its thresholds.
table zones(material: Material) -> List<(F64, Text)> {
  :turf       => [(0.5, "firm"), (5.5, "firm")]
  :cornstarch => [(0.85, "sinking"), (1.15, "bogging"), (1.85, "bogging"), (2.15, "firm")]
  :custard    => [(1.85, "sinking"), (2.15, "bogging"), (2.85, "bogging"), (3.15, "firm")]
  :blue_gel   => [(1.85, "firm"), (2.15, "bogging"), (2.35, "bogging"), (2.65, "sinking")]
  :berry_gel  => [(3.35, "firm"), (3.65, "bogging"), (3.85, "bogging"), (4.15, "sinking")]
}

test "over all four layers of the trifle, the strip shows the ground that's there" {
  set_time_limit(120s)
  tab = open_game()
  tab.click("Hole 8")
  if each(true, false) { putt(tab, 0, 38) } else { set_aim(tab, 0, 38) }
  wait(500ms)
  hole = course.hole(8)
  var seen = Set<Material>()
  for step in 1..80 {
    distance = F64(step) / 10.0
    [before, material, after] = [-0.03, 0.0, 0.03].map(
      it => hole.ground_at(hole.tee + at(distance + it, 0.0)).material
    ) else continue
    if before != material or material != after { continue }
    expect (distance, ribbon(tab, distance)) == (distance, plain_color(material))
    seen.add(material)
  }

  expect seen.size == 5
}

test "each of the four liquids has its zones at its own thresholds" {
  tab = open_game()
  tab.click("Hole 8")
  set_aim(tab, 0, 3)
  wait(500ms)

  // These are just inside each layer, clear of its label.
  layers: List<(F64, Material)> = [
    (0.3, :turf), (0.9, :custard), (2.6, :berry_gel), (4.1, :cornstarch), (5.85, :blue_gel),
  ]
  for (distance, material) in layers {
    expect ribbon(tab, distance) == plain_color(material)
    for (speed, name) in zones(material) {
      expect (material, speed, zone(tab, distance, speed)) == (material, speed, name)
    }
  }
}

test "a cross marks where the shot was too timid or too bold, once the ball has sunk there" {
  // On hole 2 the gel begins 1.82 m from the tee, where a putt of 5 m/s has √21.36 m/s left.
  (number, strength, distance, speed) = each((1, 20, 1.77, 0.68), (2, 50, 1.82, 4.62))
  tab = open_game()
  tab.click("Hole {number}")
  strike(tab, 0, strength)
  wait(250ms)
  expect not is_cross(color(tab, distance, speed))
  wait(3s)
  expect is_cross(color(tab, distance, speed))

  // Its tag is above it and to the right.
  (x, y) = pixel(tab, distance, speed)
  expect is_cross(tab.color_at(css("#strip"), x + 20.0, y - 33.0))
  set_aim(tab, 0, 4)
  wait(500ms)
  expect not is_cross(color(tab, distance, speed))
}

test "a shot that stops safely ends in a ball, and one that bounces has a mark at the rail" {
  tab = open_game()
  putt(tab, 180, 20)

  // The rail is met after 1.03 m at √1.95 m/s, and four fifths of that lasts for 0.62 m more.
  expect is_orange(color(tab, 1.65, 0.0))
  expect color(tab, 1.03, 1.55) == TestColor { r: 217, g: 165, b: 102, a: 255 }
}

test "a slope's wedge is high at the end that's uphill" {
  tab = open_game()
  tab.click("Hole 5")
  set_aim(tab, 0, 30)
  wait(500ms)

  // The slope runs down from 0.9 m to 3.0 m, and its wedge is paler than the turf.
  expect color(tab, 1.0, -0.3).r > 100 and color(tab, 2.9, -0.3).r < 100
  expect color(tab, 0.8, -0.3).r < 100
}

// This allows for opacity, so that the edge of a letter counts the same on any background.
fn is_writing(color: TestColor) -> Bool {
  min(color.r, min(color.g, color.b)) * color.a / 255 > 130
}

// How many pixels of writing there are in the row where a threshold is labeled, between two pixels
// across. The row is at the bottom of the red, which begins at `speed`.
fn writing(tab: BrowserTab, speed: F64, left: F64, right: F64) -> Int {
  row = (pixel(tab, 0.0, speed).1 - 8.0).round()
  var count = 0
  for across in 0..(right - left).to_int_clamped(0, 100) {
    for down in -6..=4 {
      found = tab.color_at(css("#strip"), left.round() + F64(across), row + F64(down))
      if is_writing(found) { count += 1 }
    }
  }

  count
}

test "on a phone, the tag leaves all of the threshold that was broken" {
  set_time_limit(120s)
  tab = open_game(width: 390, height: 800)
  tab.click("Hole 3")
  set_aim(tab, 0, 50)
  wait(500ms)

  // The blue gel runs from 4.5 m to 6.2 m, and has its 2.5 in the middle.
  middle = pixel(tab, 5.35, 0.0).0
  before = writing(tab, 2.5, middle - 13.0, middle + 13.0)
  putt(tab, 0, 50)
  expect before > 30 and writing(tab, 2.5, middle - 13.0, middle + 13.0) >= before * 9 / 10
}

test "the threshold is written beside the cross, where a rebound sinks at the strip's end" {
  set_time_limit(120s)
  (width, height) = each((1280, 800), (390, 800))
  tab = open_game(width: width, height: height)
  putt(tab, -3, 60)

  // It sinks 13.5 m along an axis of 14, and the 1.0 has 60 pixels or so.
  cross = pixel(tab, 13.5 / 1.4, 0.0).0
  right = writing(tab, 0.0, cross + 10.0, min(cross + 40.0, pixel(tab, 10.0, 0.0).0 + 15.0))
  expect max(right, writing(tab, 0.0, cross - 40.0, cross - 10.0)) > 50
  expect writing(tab, 0.0, cross - 9.0, cross - 1.0) + writing(tab, 0.0, cross + 2.0, cross + 9.0)
    == 0
}
