import ./layout { blank }
import ./sketches { blank_with, patch, post, slope, spot }
import ./vector { at }

test spot_nearest {
  at(5.02, 2.48)   => Spot { x: 100, y: 50 }
  at(5.03, 2.47)   => Spot { x: 101, y: 49 }
  at(0.0, 5.0)     => Spot { x: 0, y: 100 }
  at(-0.1, 2.5)    => none
  at(10.1, 2.5)    => none
  at(5.0, 5.1)     => none
  at(1e300, 1e300) => none
}

test "turf, a gel or an island can take the ball, and cornstarch or custard can't" {
  material = each(Material.all)
  pool = patch(material, 5.0, 2.5, 2.0, 2.0)
  is_soft = material is :cornstarch | :custard
  expect refusal_at(blank_with([pool]).hole(), at(5.0, 2.5))
    == if is_soft { :soft(material) } else { none }

  covered = blank_with([pool, patch(:turf, 5.0, 2.5, 0.5, 0.5)])
  expect refusal_at(covered.hole(), at(5.0, 2.5)) is none
}

expect refusal_at(blank_with([slope(5.0, 2.5, 2.0, 2.0, 90, 30)]).hole(), at(5.0, 2.5)) is none

// The blank hole's rails are at x = 0.3 and 9.7, and at y = 0.3 and 4.7.
test "the ball can go a step from each rail, but not right on one or beyond it" {
  hole = blank.hole()
  for (x, y, outward_x, outward_y) in [
    (6, 40, -1, 0), (194, 40, 1, 0), (100, 6, 0, -1), (100, 94, 0, 1),
  ] {
    found = [-1, 0, 1].map(out => {
      refusal_at(hole, Spot { x: x + out * outward_x, y: y + out * outward_y }.place())
    })

    expect found[0] is none and found[2] == :off_fairway
    expect found[1] == :crowded or found[1] == :off_fairway
  }
}

test "it can't go in a post, whose radius is 0.24 m, or within half its own radius of one" {
  hole = blank_with([post(2.0, 1.0), post(5.0, 2.5)]).hole()
  for x in [5.0, 5.2, 5.25] { expect refusal_at(hole, spot(x, 2.5).place()) == :crowded }
  expect refusal_at(hole, spot(5.3, 2.5).place()) is none
}

test "it can go beside the cup, whose radius is 0.16 m, but not over it" {
  for over in [spot(9.0, 2.5), spot(8.85, 2.5), spot(9.15, 2.55)] {
    expect refusal_at(blank.hole(), over.place()) == :over_cup
  }

  for beside in [spot(8.8, 2.5), spot(9.15, 2.6)] {
    expect refusal_at(blank.hole(), beside.place()) is none
  }
}
