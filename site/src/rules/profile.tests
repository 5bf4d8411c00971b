import ./course { HoleNumber }
import ./lanes { lane, pool, ramp }
import ./materials { speed_text }
import ./shot { Strength }

fn in_words(profile: Profile) -> List<Text> {
  profile.stretches.map(it => "{it.material.name} {it.tilt.name} to {it.to.to_fixed(1)}")
}

test "an aim shows all the ground on its line, but only the start of the shot" {
  hole = lane(patches: [pool(:custard, 3.0, 5.0)], slopes: [ramp(6.0, 7.0, -2.0)], cup_at: 8.16)
  profile = of_aim(hole, hole.tee, Aim { line: 0, strength: 50 })
  expect in_words(profile) == [
    "turf level to 3.0",
    "custard level to 5.0",
    "turf level to 6.0",
    "turf uphill to 7.0",
    "turf level to 10.0",
  ]
  expect profile.cups.map(((from, to)) => "{from.to_fixed(1)} to {to.to_fixed(1)}")
    == ["8.0 to 8.3"]
  expect profile.ball_at(99.0).distance.is_near(2.5, 0.03)
}

test "the ground ahead ends at a rail" {
  expect in_words(of_aim(lane(), lane().tee, Aim { line: 90, strength: 10 }))
    == ["turf level to 1.9"]
}

test "ground that's crossed again after a bounce is shown again" {
  hole = lane(patches: [pool(:berry_gel, -0.5, -0.2)])
  profile = of_shot(hole, Shot(hole, hole.tee, Aim { line: 180, strength: 30 }))
  expect profile.stretches.map(it => it.material) == [:turf, :berry_gel, :turf, :berry_gel, :turf]
}

test "a long shot lengthens the axis, and has its speed at every distance" {
  profile = of_shot(lane(), Shot(lane(), lane().tee, Aim { line: 0, strength: 50 }))
  expect profile.length == 13.0
  expect [0.0, 4.0, 10.0, 13.0].map(it => speed_text(profile.ball_at(it).speed))
    == ["5.0", "4.1", "2.2", "0.0"]
}

test "the stretch under each point of the curve is what the ball was on" (
  number: HoleNumber,
  aim: Aim,
) {
  set_time_limit(120s)
  hole = course.hole(number)
  profile = of_shot(hole, Shot(hole, hole.tee, aim))
  for ball in profile.path {
    stretch = profile.stretches.last_where(it => it.from <= ball.distance) else panic("a gap")
    expect stretch.material == ball.ground.material
      and ball.distance <= stretch.to <= profile.length
  }
}

test "past the forecast, the stretches are the ground that lies straight ahead" (
  number: HoleNumber,
  aim: Aim,
) {
  set_time_limit(120s)
  hole = course.hole(number)
  profile = of_aim(hole, hole.tee, aim)
  end = profile.end()
  for stretch in profile.stretches {
    // The ground ahead is sampled every 2 cm, so a stretch is compared at its first sample.
    if stretch.from < end.distance { continue }
    ground = hole.ground_at(end.place + end.heading * (stretch.from - end.distance))
    expect ground.material == stretch.material
      and (ground.slope is none) == (stretch.tilt == :level)
  }

  reach = profile.stretches[profile.stretches.size - 1].to
  far_end = end.place + end.heading * (reach - end.distance)
  expect hole.is_in_bounds(far_end)
  expect reach > profile.length - 0.021 or hole.away_from_rail(far_end, 0.076) is not none
}

test "a slope is uphill until the ball turns round on it, and then downhill" {
  // The ball climbs 7 / 6 m from x = 1, and is back at the foot after as far again.
  hole = lane(slopes: [ramp(1.0, 4.0, -2.0)])
  profile = of_shot(hole, Shot(hole, hole.tee, Aim { line: 0, strength: 30 }))
  expect in_words(profile)[..3]
    == ["turf level to 1.0", "turf uphill to 2.2", "turf downhill to 3.3"]
  expect profile.stretches.size == 4 and profile.stretches[3].tilt == :level
}

test "a straight shot shares all of its curve with any other strength" (
  first: Strength,
  second: Strength,
) {
  hole = lane(patches: [pool(:cornstarch, 1.0, 2.0), pool(:blue_gel, 3.0, 5.0)])
  path = Shot(hole, hole.tee, Aim { line: 0, strength: first }).path
  expect of_aim(hole, hole.tee, Aim { line: 0, strength: second }).shared_part(path).size
    == path.size
}

test "a curve is shared up to where the ground differs, or the axis ends" {
  path = Shot(lane(), lane().tee, Aim { line: 0, strength: 50 }).path
  for (hole, reach) in [(lane(patches: [pool(:custard, 3.0, 4.0)]), 3.1), (lane(), 10.0)] {
    shared = of_aim(hole, hole.tee, Aim { line: 0, strength: 10 }).shared_part(path)
    expect shared[shared.size - 1].distance.is_near(reach, 0.03)
  }
}

test "a cup that's crossed twice has two slots" {
  hole = lane(cup_at: -0.5)
  profile = of_shot(hole, Shot(hole, hole.tee, Aim { line: 180, strength: 40 }))

  // The ball turns round 0.925 m from the tee, and covers 2 cm in a tick.
  [there, back] = profile.cups else panic("there aren't two")
  expect there.0.is_near(0.34, 0.02) and there.1.is_near(0.66, 0.02)
  expect back.0.is_near(1.19, 0.04) and back.1.is_near(1.51, 0.04)
}

test "a ball that sinks where it's struck has a profile, which ends there" {
  hole = lane(patches: [pool(:blue_gel, -0.5, 2.0)])
  profile = of_shot(hole, Shot(hole, hole.tee, Aim { line: 0, strength: 30 }))
  expect in_words(profile) == ["blue_gel level to 2.0", "turf level to 10.0"]
  expect profile.end().distance == 0.0 and profile.end().speed == 3000
}
