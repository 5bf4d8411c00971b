import ./ball
import ./hole { table_length, table_width }
import ./play { Play }
import ./shot { Aim, Line, Strength, cup_radius, patience }

test "every hole fits the table, with its tee and its cup on open, level turf" {
  for number in 1..=hole_count {
    layout = hole(number)
    expect layout.fairway.points.all(it => 0.0 < it.x < table_length and 0.0 < it.y < table_width)
    for place in [layout.tee, layout.cup] {
      expect layout.is_in_bounds(place) and layout.away_from_rail(place, 2.0 * cup_radius) is none
      expect layout.ground_at(place).material == :turf and layout.ground_at(place).slope is none
    }
  }
}

test "the ball stays inside the rails, and stops by itself" (number: HoleNumber, aims: [Aim; 4]) {
  set_time_limit(120s)
  var play = Play(hole(number))
  for aim in aims {
    if play.is_holed { return }
    shot = play.putt(aim)
    expect shot.path.size < patience / 2
    expect shot.path.all(it => play.hole.is_in_bounds(it.place))
    expect play.hole.away_from_rail(play.lie, ball.radius / 2.0) is none
  }
}

// Each putt is a line and a strength.
const routes: List<List<(Line, Strength)>> = [
  [(-37, 41)],
  [(-16, 28), (24, 24), (18, 27)],
  [(-58, 42)],
  [(-11, 55), (141, 33)],
  [(-58, 30)],
  [(-17, 31), (21, 30)],
  [(31, 39)],
  [(0, 38)],
  [(-44, 45), (-165, 48)],
]

test "every hole can be played in par or better, with no penalty" {
  for number in 1..=hole_count {
    var play = Play(hole(number))
    for (line, strength) in routes[number - 1] { _ = play.putt(Aim { line, strength }) }
    expect (number, play.is_holed, play.penalties) == (number, true, 0)
    expect play.strokes() <= play.hole.par
  }
}
