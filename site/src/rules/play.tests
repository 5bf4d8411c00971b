import ./lanes { lane, pool }

test "a sunken ball goes back to where it last rested, and not to the tee" {
  var play = Play(lane(patches: [pool(:cornstarch, 3.0, 5.0)]))
  _ = play.putt(Aim { line: 0, strength: 20 })
  rested_at = copy play.lie
  expect rested_at.x.is_near(2.0, 0.01)

  for attempt in 1..=2 {
    expect play.putt(Aim { line: 0, strength: 16 }).ending == :sunk
    expect play.lie == rested_at and play.penalties == attempt
  }

  expect play.putts == 3 and play.strokes() == 5
}

test "a gel counts as a firm resting place" {
  var play = Play(lane(patches: [pool(:blue_gel, 0.2, 5.0)]))
  _ = play.putt(Aim { line: 0, strength: 10 })
  expect play.putt(Aim { line: 0, strength: 60 }).ending == :sunk
  expect play.lie.x.is_near(0.7, 0.02) and play.strokes() == 3
}

test "the putt that drops is counted" {
  var play = Play(lane(cup_at: 2.0))
  _ = play.putt(Aim { line: 0, strength: 21 })
  expect play.is_holed and play.strokes() == 1
}
