import ./hole { Slope }
import ./lanes { lane, pool, ramp }
import ./sketches { blank_with, slope }
import ./vector { at }

fn straight(hole: Hole, strength: Strength) -> Shot {
  Shot(hole, hole.tee, Aim { line: 0, strength })
}

// The distances here come from v² = u² − 2as, with a drag of 1 m/s² on turf, 0.8 on a hardened
// pool, 0.6 on a firm gel, and 3 wherever the ball bogs down.
fn ends(shot: Shot, ending: Ending, x: F64) -> Bool {
  shot.ending == ending and shot.last().place.x.is_near(x, 0.03)
}

test "on turf, the ball rolls half the square of its speed" {
  expect ends(straight(lane(), 10), :at_rest, 0.5)
  expect ends(straight(lane(), 40), :at_rest, 8.0)
  expect straight(lane(), 40).path.size == 4 * ticks_a_second + 1
}

test "cornstarch swallows a slow ball, bogs a middling one and carries a fast one" {
  hole = lane(patches: [pool(:cornstarch, 1.0, 3.0)])
  expect ends(straight(hole, 16), :sunk, 1.0)

  // It comes in at √3.76 m/s, and bogs down to 1 m/s in 2.76 / 6 m.
  expect ends(straight(hole, 24), :sunk, 1.46)
  expect ends(straight(hole, 40), :at_rest, 8.4)
}

test "a gel carries a slow ball, slows a middling one and lets a fast one through" {
  hole = lane(patches: [pool(:blue_gel, 1.0, 9.0)])
  expect ends(straight(hole, 20), :at_rest, 1.0 + 2.0 / 1.2)
  expect ends(straight(hole, 28), :at_rest, 1.0 + 1.84 / 6.0 + 4.0 / 1.2)
  expect ends(straight(hole, 29), :sunk, 1.0)
}

test "a ball that's resting on a gel breaks through where it lies if it's struck too hard" {
  hole = lane(patches: [pool(:blue_gel, -0.5, 9.0)])
  expect straight(hole, 25).path.size == 1 and straight(hole, 25).ending == :sunk
  expect straight(hole, 24).ending == :at_rest
}

test "the cup takes a gentle ball, and a fast one skips over it" {
  hole = lane(cup_at: 2.0)
  expect ends(straight(hole, 24), :holed, 1.84)
  expect ends(straight(hole, 27), :at_rest, 3.645)
}

test "a ball that's struck over the cup drops at 1.5 m/s, and at 1.6 only once it has slowed" {
  hole = lane(cup_at: 0.0)
  expect straight(hole, 15).path.map(ball => ball.speed) == [1500]
  expect straight(hole, 16).path.map(ball => ball.speed) == [1600, 1595]
  expect straight(hole, 15).ending == :holed and straight(hole, 16).ending == :holed
}

test "a ball that's all but stopped at the lip drops, and one that passes beside it doesn't" {
  expect ends(straight(lane(cup_at: 0.65), 10), :holed, 0.49)
  expect straight(Hole { ..lane(), cup: at(1.5, 2.15) }, 20).ending == :holed
  expect straight(Hole { ..lane(), cup: at(1.5, 2.17) }, 20).ending == :at_rest
}

test "a rail returns four fifths of the speed that's aimed into it" {
  // It meets the rail at √2.15 m/s.
  shot = Shot(lane(), at(0.0, 2.0), Aim { line: 180, strength: 20 })
  expect ends(shot, :at_rest, -0.925 + 0.64 * 2.15 / 2.0)
  expect shot.path.count(ball => ball.has_just_bounced) == 1
}

test "a slope can speed the ball up, until a gel gives way under it" {
  hill = [ramp(1.0, 4.0, 2.0)]
  expect ends(straight(lane(slopes: hill), 20), :at_rest, 8.0)
  expect ends(straight(lane(patches: [pool(:blue_gel, 4.0, 6.0)], slopes: hill), 20), :sunk, 4.0)
}

test "a ball that can't climb a slope rolls back" {
  // It climbs 7 / 6 m against 3 m/s², comes down at 1 m/s², and rolls as far again.
  expect ends(straight(lane(slopes: [ramp(1.0, 4.0, -2.0)]), 30), :at_rest, 1.0 - 7.0 / 6.0)
}

test "a slope pulls in whichever direction it falls" {
  // Half a second of 2 m/s² adds 1 m/s downhill, less what the turf takes from it.
  (x, y) = each((2.0, 0.0), (-2.0, 0.0), (0.0, 2.0), (0.0, -2.0), (1.2, -1.6))
  hole = lane(slopes: [Slope { ..ramp(-1.0, 30.0, 0.0), pull: at(x, y) }])
  downhill = line_along(at(x, y))
  speed_along = Shot(hole, at(9.0, 2.0), Aim { line: downhill, strength: 20 }).path[100].speed
  expect speed_along == 2500

  // Across the slope, the ball falls about ½at² = 0.25 m off its line.
  across = Aim { line: downhill, strength: 20 }.turned(90)
  moved = Shot(hole, at(9.0, 2.0), across).path[100].place - at(9.0, 2.0)
  expect moved.dot(at(x, y) / 2.0).is_near(0.23, 0.02)
}

test "a ball really covers less ground in each tick that takes it uphill" (aim: Aim) {
  path = Shot(lane(slopes: [ramp(-1.0, 30.0, -2.8)]), at(9.0, 2.0), aim).path
  for i in 2..path.size {
    (first, middle, last) = (path[i - 2].place, path[i - 1].place, path[i].place)
    if first.x < middle.x < last.x { expect middle.distance_to(last) < first.distance_to(middle) }
  }
}

test "a ball comes to rest against a rail at the foot of a slope" {
  shot = straight(lane(slopes: [ramp(-2.0, 4.0, -2.0)]), 10)
  expect ends(shot, :at_rest, -0.925) and shot.path.size < patience
}

test "on level ground, the ball really covers less ground in each tick" (aim: Aim) {
  hole = lane(patches: [pool(:cornstarch, 1.0, 2.0), pool(:berry_gel, 2.0, 5.0)])
  path = Shot(hole, hole.tee, aim).path
  for i in 1..path.size {
    stride = path[i].place.distance_to(path[i - 1].place)
    expect stride.is_near(F64(path[i].speed) / 200_000.0, 1e-9)
    expect stride.is_near(path[i].distance - path[i - 1].distance, 1e-9)
    expect path[i].speed < path[i - 1].speed
  }
}

test "every line has a heading of length 1 that leads back to it" {
  for line in -179..=180 {
    heading = Aim { line, strength: 30 }.heading()
    expect heading.length().is_near(1.0, 1e-15) and line_along(heading) == line
  }

  expect Aim { line: -180, strength: 30 }.heading().distance_to(at(-1.0, 0.0)) < 1e-15
}

test "a shot is played back from its first tick to its last" {
  shot = straight(lane(), 20)
  expect shot.seconds() == 2.0
  expect [0.0, 1.0, 2.0, 60.0].map(seconds => shot.path_by(seconds).size) == [1, 201, 401, 401]
}

test "a ball that settles is watched for a second more, and ends just where it always did" {
  valley = [slope(4.0, 2.5, 2.0, 5.0, 0, 20), slope(6.0, 2.5, 2.0, 5.0, 180, 20)][..]
  (pieces, line, end, ticks) = each(
    (valley, 0, at(4.999999999999996, 2.5), 1448),
    ([slope(5.0, 2.5, 2.0, 5.0, 180, 10)][..], -10, at(4.007696503374967, 1.962697483807023), 605),
  )
  hole = blank_with(pieces).hole()
  shot = Shot(hole, hole.tee, Aim { line, strength: 25 })
  expect shot.ending == :at_rest and shot.last().place == end and shot.ticks_to_watch() == ticks
}

test "on level ground, all of a shot is watched" (aim: Aim) {
  shot = Shot(lane(patches: [pool(:berry_gel, 1.0, 9.0)]), at(0.0, 2.0), aim)
  expect shot.ticks_to_watch() == shot.path.size - 1
}

expect [at(1.0, 0.0), at(1.0, 1.0), at(0.0, -2.0), at(-1.0, 0.0)].map(line_along)
  == [0, 45, -90, 180]

expect [5, 6, -360].map(degrees => Aim { line: 175, strength: 9 }.turned(degrees).line)
  == [180, -179, 175]

expect [-9, 1, 99].map(steps => Aim { line: 0, strength: 9 }.strengthened(steps).strength)
  == [3, 10, 60]
