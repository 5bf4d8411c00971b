import ./ball
import ./hole { table_length, table_width }
import ./lanes { fingerprint }
import ./play { Play }
import ./shot { Aim, Line, Shot, Strength, cup_radius, patience }
import ./vector { at }

test "every hole fits the table, with its tee and its cup on open, level turf" {
  for number in 1..=hole_count {
    layout = hole(number)
    expect layout.fairway.points.all(it => 0.0 < it.x < table_length and 0.0 < it.y < table_width)
    for place in [layout.tee, layout.cup] {
      expect layout.is_in_bounds(place) and layout.away_from_rail(place, 2.0 * cup_radius) is none
      expect layout.ground_at(place).material == :turf and layout.ground_at(place).slope is none
    }
  }
}

// A ball that a rail holds stops dead. Without a bounce, drag and a slope take under 0.03 m/s from
// it in a tick, and leaning on a rail takes under 0.06.
pub fn is_held(shot: Shot) -> Bool {
  shot.path.size > 1 and shot.last().speed == 0 and shot.path[shot.path.size - 2].speed > 90
}

test "the ball stays inside the rails, and stops by itself" (number: HoleNumber, aims: [Aim; 4]) {
  set_time_limit(120s)
  var play = Play(hole(number))
  for aim in aims {
    if play.is_holed { return }
    shot = play.putt(aim)
    expect shot.path.size < patience / 2
    expect shot.path.all(it => play.hole.is_in_bounds(it.place))
    expect play.hole.away_from_rail(play.lie, ball.radius / 2.0) is none
    expect not is_held(shot)
  }
}

// Two putts reach the far end of Custard Corner. The rest go to and fro along its curved rail, and
// each leaves the ball a little deeper in it, until the last is struck hard.
const worrying_the_rail: List<(Line, Strength)> = [
  (81, 41), (179, 52), (-113, 9), (45, 9), (-111, 8), (47, 9), (-108, 8), (54, 9), (76, 8),
  (-89, 10), (-113, 9), (43, 9), (-111, 8), (44, 9), (72, 9), (-90, 10), (61, 8), (-92, 8), (60, 8),
  (81, 9), (99, 8), (113, 7), (-48, 9), (-71, 7), (92, 9), (-62, 8), (-79, 8), (88, 11), (-60, 7),
  (97, 7), (-62, 8), (93, 7), (-66, 8), (90, 9), (-62, 8), (94, 8), (-64, 9), (-86, 11), (-111, 8),
  (47, 9), (-106, 8), (54, 9), (-100, 8), (-118, 8), (43, 10), (65, 8), (85, 11), (-66, 8), (92, 9),
  (117, 8), (-45, 9), (109, 8), (-48, 9), (105, 8), (-55, 9), (-72, 8), (-90, 10), (-115, 8),
  (45, 9), (66, 8), (87, 10), (-70, 8), (-87, 10), (65, 8), (87, 11), (111, 8), (-47, 9), (107, 8),
  (-54, 9), (101, 8), (-56, 8), (103, 8), (-55, 8), (-76, 8), (90, 10), (109, 8), (-43, 8),
  (-67, 8), (96, 9), (-58, 8), (98, 7), (-62, 8), (96, 9), (119, 9), (-45, 10), (111, 7), (-47, 8),
  (108, 8), (-49, 8), (107, 8), (-51, 9), (-75, 8), (-89, 10), (-110, 7), (53, 8), (-107, 8),
  (54, 7), (-112, 8), (48, 8), (65, 8), (85, 11), (-68, 9), (90, 8), (102, 8), (-54, 8), (105, 8),
  (-51, 8), (-75, 9), (89, 10), (-67, 8), (-85, 11), (68, 9), (85, 10), (108, 8), (-51, 9),
  (-75, 8), (-89, 10), (65, 8), (85, 10), (105, 9), (-48, 7), (113, 44),
]

test "a ball can't be worked through a rail by putting along it" {
  var play = Play(hole(4))
  for (line, strength) in worrying_the_rail {
    shot = play.putt(Aim { line, strength })
    expect shot.path.all(it => play.hole.is_in_bounds(it.place))
  }
}

test "a ball that's as deep in a rail as it can go is held, but can still be played out" {
  // The far rail of Custard Corner is at x = 9.7, and begins to curve at y = 2.55.
  lie = at(9.6624, 2.5)
  expect is_held(Shot(hole(4), lie, Aim { line: 90, strength: 60 }))
  for line in [-150, 0, 150, 180] {
    shot = Shot(hole(4), lie, Aim { line, strength: 10 })
    expect not is_held(shot) and hole(4).away_from_rail(shot.last().place, ball.radius) is none
  }
}

test "off the slopes, no stride is longer than the one before" (number: HoleNumber, aim: Aim) {
  set_time_limit(120s)
  path = Shot(hole(number), hole(number).tee, aim).path
  for i in 2..path.size {
    if path[i - 1].ground.slope is not none { continue }
    (first, middle, last) = (path[i - 2].place, path[i - 1].place, path[i].place)
    expect middle.distance_to(last) <= first.distance_to(middle)
  }
}

test "the blue stepping stone isn't a dead end" {
  var play = Play(Hole { ..hole(6), tee: at(5.5, 3.7) })
  _ = play.putt(Aim { line: -100, strength: 7 })
  _ = play.putt(Aim { line: -100, strength: 24 })
  expect play.penalties == 0 and play.hole.ground_at(play.lie).material == :berry_gel
}

// A way round the course. Each putt is a line and a strength.
pub const routes: List<List<(Line, Strength)>> = [
  [(-37, 41)],
  [(-16, 28), (24, 24), (18, 27)],
  [(-58, 42)],
  [(-11, 55), (141, 33)],
  [(-58, 30)],
  [(-17, 31), (21, 30)],
  [(31, 39)],
  [(0, 38)],
  [(-44, 45), (-165, 48)],
]

test "every hole can be played in par or better, with no penalty" {
  for number in 1..=hole_count {
    var play = Play(hole(number))
    for (line, strength) in routes[number - 1] { _ = play.putt(Aim { line, strength }) }
    expect (number, play.is_holed, play.penalties) == (number, true, 0)
    expect play.strokes() <= plan(number).par
  }
}

// A saved lie, a made hole's par and a link all rest on the shapes being the same to the last bit.
test "the nine holes are shaped as they always were" {
  expect List.filled_by(hole_count, i => fingerprint(hole(i + 1))) == [
    814817339, 1642683357, 1369417281, 1868787044, 3525764006, 429863554, 64280903, 1245963250,
    2054743732,
  ]
}
