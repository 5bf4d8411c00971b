import ./ball
import ./hole { table_length, table_width }
import ./play { Play }
import ./shot { Aim, Line, Shot, Strength, cup_radius, patience }

test "every hole fits the table, with its tee and its cup on open, level turf" {
  for number in 1..=hole_count {
    layout = hole(number)
    expect layout.fairway.points.all(it => 0.0 < it.x < table_length and 0.0 < it.y < table_width)
    for place in [layout.tee, layout.cup] {
      expect layout.is_in_bounds(place) and layout.away_from_rail(place, 2.0 * cup_radius) is none
      expect layout.ground_at(place).material == :turf and layout.ground_at(place).slope is none
    }
  }
}

test "the ball stays inside the rails, and stops by itself" (number: HoleNumber, aims: [Aim; 4]) {
  set_time_limit(120s)
  var play = Play(hole(number))
  for aim in aims {
    if play.is_holed { return }
    shot = play.putt(aim)
    expect shot.path.size < patience / 2
    expect shot.path.all(it => play.hole.is_in_bounds(it.place))
    expect play.hole.away_from_rail(play.lie, ball.radius / 2.0) is none
  }
}

test "off the slopes, no stride is longer than the one before" (number: HoleNumber, aim: Aim) {
  set_time_limit(120s)
  path = Shot(hole(number), hole(number).tee, aim).path
  for i in 2..path.size {
    if path[i - 1].ground.slope is not none { continue }
    (first, middle, last) = (path[i - 2].place, path[i - 1].place, path[i].place)
    expect middle.distance_to(last) <= first.distance_to(middle)
  }
}

test "the blue stepping stone isn't a dead end" {
  var play = Play(Hole { ..hole(6), tee: at(5.5, 3.7) })
  _ = play.putt(Aim { line: -100, strength: 7 })
  _ = play.putt(Aim { line: -100, strength: 24 })
  expect play.penalties == 0 and play.hole.ground_at(play.lie).material == :berry_gel
}

// Each putt is a line and a strength.
const routes: List<List<(Line, Strength)>> = [
  [(-37, 41)],
  [(-16, 28), (24, 24), (18, 27)],
  [(-58, 42)],
  [(-11, 55), (141, 33)],
  [(-58, 30)],
  [(-17, 31), (21, 30)],
  [(31, 39)],
  [(0, 38)],
  [(-44, 45), (-165, 48)],
]

test "every hole can be played in par or better, with no penalty" {
  for number in 1..=hole_count {
    var play = Play(hole(number))
    for (line, strength) in routes[number - 1] { _ = play.putt(Aim { line, strength }) }
    expect (number, play.is_holed, play.penalties) == (number, true, 0)
    expect play.strokes() <= play.hole.par
  }
}
