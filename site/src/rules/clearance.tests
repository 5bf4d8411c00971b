import ./lanes { lane }
import ./vector { at }

// The lane has a rail at x = -1.
test "a place has room just when it isn't crowded, unless it's right on the edge" {
  found = [-1.0, -0.99, -0.963, -0.962].map(x => {
    (is_crowded(lane(), at(x, 2.0), for_the_ball), has_room(lane(), at(x, 2.0)))
  })

  expect found == [(true, true), (true, false), (true, false), (false, true)]
}
