import ./ball
import ./hole { table_length, table_width }
import ./play { Play }
import ./shot { Aim, cup_radius, patience }

test "every hole fits the table, with its tee and its cup on open, level turf" {
  for number in 1..=hole_count {
    layout = hole(number)
    expect layout.fairway.points.all(it => 0.0 < it.x < table_length and 0.0 < it.y < table_width)
    for place in [layout.tee, layout.cup] {
      expect layout.is_in_bounds(place) and layout.away_from_rail(place, 2.0 * cup_radius) is none
      expect layout.ground_at(place).material == :turf and layout.ground_at(place).slope is none
    }
  }
}

test "the ball stays inside the rails, and stops by itself" (number: HoleNumber, aims: [Aim; 4]) {
  set_time_limit(120s)
  var play = Play(hole(number))
  for aim in aims {
    if play.is_holed { return }
    shot = play.putt(aim)
    expect shot.path.size < patience / 2
    expect shot.path.all(it => play.hole.is_in_bounds(it.place))
    expect play.hole.away_from_rail(play.lie, ball.radius / 2.0) is none
  }
}
