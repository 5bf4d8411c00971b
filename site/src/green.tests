import test_tabs { BrowserTab, css, wait }
import ./player { color_on, is_orange, open_game, putt, set_aim, shows_ball_at, strike }
import ./rules/course

with test_tabs

// Whether anything that moves is painted on this part of the line that leads right from the tee.
fn is_marked(tab: BrowserTab, from: F64, to: F64) -> Bool {
  places = List.filled_by(12, i => from + (to - from) * F64(i) / 11.0)
  places.any(x => color_on(tab, "#green", x, 2.5).a > 200)
}

test "the forecast shows 2.5 m of the shot, and the trail shows all of it" {
  tab = open_game()
  set_aim(tab, 0, 38)
  wait(500ms)
  expect is_marked(tab, 3.6, 3.9) and not is_marked(tab, 4.0, 4.3) and not is_marked(tab, 7.0, 7.3)
  putt(tab, 0, 38)
  expect is_marked(tab, 7.0, 7.3) and not is_marked(tab, 9.3, 9.6)
}

test "the putter and the forecast follow the ball from the tee to its next lie" {
  tab = open_game()
  putt(tab, 0, 14)
  set_aim(tab, 0, 38)
  wait(500ms)

  // The ball is at x = 2.38, and the putter is drawn 0.43 m behind it.
  expect is_marked(tab, 1.9, 2.0) and not is_marked(tab, 0.9, 1.8)
  expect is_marked(tab, 4.6, 4.9) and not is_marked(tab, 5.0, 5.3)
}

test "a cross marks the edge of the pool where the ball sank" {
  tab = open_game()
  putt(tab, 0, 20)
  cross = color_on(tab, "#green", 3.17, 2.5)
  expect (cross.r, cross.g, cross.b) == (255, 93, 108)
}

test "pointing at the strip rings that place on the green" {
  tab = open_game()
  putt(tab, 0, 38)

  // The ring's radius is about 0.12 m, and the strip's middle is 4.86 m along its axis.
  expect color_on(tab, "#green", 6.26, 2.62).a < 100
  box = tab.bounding_box(css("#strip"))
  tab.point_at(css("#strip"), box.width / 2.0, 20.0)
  wait(500ms)
  expect color_on(tab, "#green", 6.26, 2.62).a > 200
}

test "when the window becomes tall, the scenery and the ball turn the same way" {
  tab = open_game()
  tab.click("Hole 9")
  tab.resize(390, 800)
  wait(500ms)
  box = tab.bounding_box(css("#green"))
  (x, y, meter) = (box.width / 2.0, box.height / 2.0, box.height / 10.0)

  // The tee is at the bottom right, with custard above it and cornstarch on the left.
  expect is_orange(tab.color_at(css("#green"), x + 1.3 * meter, y + 4.0 * meter))
  custard = tab.color_at(css("#scenery"), x + 1.3 * meter, y + 2.0 * meter)
  cornstarch = tab.color_at(css("#scenery"), x - 1.3 * meter, y + 1.6 * meter)
  expect custard.r > 200 and custard.b < 170 and cornstarch.r > 200 and cornstarch.b > 190
}

test "a rolling ball is drawn as far along as the strip says" {
  tab = open_game()
  strike(tab, 0, 38)
  wait(1s)
  readout = tab.texts(css(".readout"))[0]
  distance = readout.cut(' ').0.to_float() else panic("the readout has no distance")
  expect distance > 1.0 and is_orange(color_on(tab, "#green", 1.4 + distance, 2.5))
}

test "the flag stands in the cup on every hole, and the ball is on the tee" {
  tab = open_game()
  for number in 1..=9 {
    tab.click("Hole {number}")
    wait(500ms)
    hole = course.hole(number)
    expect shows_ball_at(tab, hole.tee.x, hole.tee.y)
    expect color_on(tab, "#green", hole.cup.x, hole.cup.y - 0.05).a > 200
    expect color_on(tab, "#green", hole.cup.x, hole.cup.y + 0.05).a < 100
  }
}

test "a holed ball ends up in the cup" {
  tab = open_game()
  putt(tab, -3, 39)
  expect shows_ball_at(tab, 8.5, 2.1) and not shows_ball_at(tab, 1.4, 2.5)
}
