import ./hole { Hole, Patch, Slope }
import ./lanes { lane, pool, ramp }
import ./outline { blob }
import ./shot { Aim, Strength }
import ./vector { at }

fn told(hole: Hole, line: Line, strength: Strength) -> List<Text> {
  var play = Play(hole)
  aim = Aim { line, strength }
  shot = play.putt(aim)
  verdict = judge(play, aim, shot, 2)
  [verdict.title, verdict.detail, verdict.advice]
}

expect told(lane(patches: [pool(:custard, 1.0, 2.0)]), 0, 20) == [
  "Too timid",
  "At 1.0 m it was doing 1.4 m/s, and custard swallows anything under 2.0. One penalty stroke.",
  "Safe at 0°: 0.3 to 1.4, 3.4 to 6.0 m/s.",
]

expect told(lane(patches: [pool(:berry_gel, 2.0, 3.0)]), 0, 50) == [
  "Too bold",
  "At 2.0 m it was doing 4.5 m/s, and berry gel gives way from 4.0. One penalty stroke.",
  "Safe at 0°: 0.3 to 4.4 m/s.",
]

expect told(lane(patches: [pool(:cornstarch, 1.0, 2.0)]), 0, 16)[..2] == [
  "Too timid",
  "At 1.0 m it was doing 0.7 m/s, and cornstarch swallows anything under 1.0. One penalty stroke.",
]

expect told(lane(patches: [pool(:blue_gel, 2.0, 3.0)]), 0, 40)[..2] == [
  "Too bold",
  "At 2.0 m it was doing 3.4 m/s, and blue gel gives way from 2.5. One penalty stroke.",
]

// It's the ground that took the ball that's blamed, and not one that it crossed on the way.
expect told(lane(patches: [pool(:cornstarch, 1.0, 2.0), pool(:blue_gel, 2.0, 3.0)]), 0, 40)[0]
  == "Too bold"

// Here a putt that's hard enough for the custard would go through the gel.
expect told(lane(patches: [pool(:blue_gel, 0.2, 1.0), pool(:custard, 1.0, 3.0)]), 0, 19) == [
  "Too bold",
  "At 1.0 m it was doing 1.4 m/s, and custard swallows anything under 2.0. One penalty stroke.",
  "No harder putt is safe on this line. Safe at 0°: 0.3 to 1.1 m/s.",
]

// Custard takes the soft putts as they leave the tee. The slope carries the rest sideways into the
// gel, unless they're quick enough to be past it before they have drifted that far.
test "a putt that breaks through a gel is too timid, if only a harder one is safe" {
  gel = Patch { material: :blue_gel, outline: blob(at(3.0, 3.2), 0.3, 0.9, wave_height: 0.0) }
  slope = Slope { ..ramp(0.0, 3.0, 0.0), pull: at(1.0, 1.5) }
  expect told(lane(patches: [pool(:custard, 0.001, 0.5), gel], slopes: [slope]), 0, 35) == [
    "Too timid",
    "At 2.9 m it was doing 3.7 m/s, and blue gel gives way from 2.5. One penalty stroke.",
    "No softer putt is safe on this line. Safe at 0°: 4.7 to 6.0 m/s.",
  ]
}

// The slope brings even the softest putt to the gel too fast.
expect told(lane(patches: [pool(:blue_gel, 6.0, 7.0)], slopes: [ramp(-0.5, 6.0, 2.0)]), 0, 10) == [
  "Wrong line",
  "At 6.0 m it was doing 3.6 m/s, and blue gel gives way from 2.5. One penalty stroke.",
  "No strength is safe at 0°. Try another line.",
]

expect told(lane(patches: [pool(:custard, 0.5, 2.0)]), 180, 27)[1]
  .starts_with("At 2.4 m, after a bounce, it")

test "the safe strengths are for the lie and the line that the sunken ball was struck on" {
  var play = Play(lane(patches: [pool(:custard, 3.0, 9.0)]))
  _ = play.putt(Aim { line: 0, strength: 20 })
  aim = Aim { line: 45, strength: 20 }
  shot = play.putt(aim)

  // From x = 2 the custard is √2 m along that line, which a putt reaches from 1.68 m/s.
  expect judge(play, aim, shot, 2).advice.starts_with("Safe at 45°: 0.3 to 1.6")
}

expect told(lane(patches: [pool(:blue_gel, 1.0, 9.0)]), 0, 28) == [
  "Safe on blue gel",
  "It rolled 4.6 m, and lies 24.4 m from the cup.",
  "It bogged down in blue gel at 1.0 m.",
]

expect told(lane(cup_at: 2.0), 0, 30) == [
  "Safe on turf",
  "It rolled 4.5 m, and lies 2.5 m from the cup.",
  "It skipped the cup at 2.3 m/s, and only drops under 1.6.",
]

expect told(lane(cup_at: 2.0), 0, 21) == ["Hole in one!", "Holed in 1 stroke, on a par 2.", ""]

expect [2, 3, 4, 5, 6, 7].map(strokes => score_name(strokes, 4))
  == ["Eagle!", "Birdie!", "Par", "Bogey", "Double bogey", "3 over par"]

expect safe_speeds_text(5, []) == "No strength is safe at 5°. Try another line."
expect span_text(Span { from: 31, to: 31 }) == "3.1"
