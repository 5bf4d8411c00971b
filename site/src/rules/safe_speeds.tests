import ./lanes { lane, pool }

test "a putt can stop short of both pools, or thread them" {
  // The ball reaches the cornstarch from √2 m/s. It's firm all the way across from √7.6, and
  // survives the bog from √7.1. Taking 5.6 off its square, the gel gives way from √11.85.
  hole = lane(patches: [pool(:cornstarch, 1.0, 2.0), pool(:blue_gel, 3.0, 5.0)])
  expect safe_spans(hole, hole.tee, 0) == [Span { from: 3, to: 14 }, Span { from: 27, to: 34 }]
}

expect safe_spans(lane(), lane().tee, 45) == [Span { from: 3, to: 60 }]
