import ./lanes { lane, pool, ramp }
import ./outline { blob }
import ./vector { at }

test "a later patch covers an earlier one, and the rest is turf" {
  hole = lane(patches: [pool(:cornstarch, 1.0, 5.0), pool(:blue_gel, 2.0, 3.0)])
  found = [0.5, 1.5, 2.5, 3.5, 5.5].map(x => hole.ground_at(at(x, 2.0)).material)
  expect found == [:turf, :cornstarch, :blue_gel, :cornstarch, :turf]
}

test "the ground is level outside a slope" {
  hole = lane(slopes: [ramp(1.0, 2.0, 1.5)])
  expect hole.ground_at(at(1.5, 2.0)).slope == at(1.5, 0.0)
  expect hole.ground_at(at(2.5, 2.0)).slope is none
}

test "rails and posts both push the ball away" {
  hole = Hole { ..lane(), posts: [blob(at(5.0, 2.0), 0.5, 0.5, wave_height: 0.0)] }
  expect hole.away_from_rail(at(3.0, 0.05), 0.1) == at(0.0, 1.0)
  expect hole.away_from_rail(at(5.55, 2.0), 0.1) == at(1.0, 0.0)
  expect hole.away_from_rail(at(3.0, 2.0), 0.1) is none
  expect hole.is_in_bounds(at(3.0, 2.0))
  expect not hole.is_in_bounds(at(5.0, 2.0)) and not hole.is_in_bounds(at(3.0, 4.5))
}
