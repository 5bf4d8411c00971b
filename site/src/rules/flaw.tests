import ./course { hole_count }
import ./layout { blank }
import ./piece { Spot, last_x, last_y }
import ./play { Play }
import ./sketches { blank_with, patch, post, slope, spot }

expect flaw_in(blank) is none

test "a copy of any of the nine can be played" {
  expect flaw_in(course.layout(each(1..=hole_count))) is none
}

test "the tee can't be on cornstarch or custard, unless an island covers it" {
  material = each(Material.all)
  pool = patch(material, 1.0, 2.5, 1.0, 1.0)
  is_soft = material is :cornstarch | :custard
  expect flaw_in(blank_with([pool])) == if is_soft { :soft_tee(material) } else { none }
  expect flaw_in(blank_with([pool, patch(:turf, 1.0, 2.5, 0.5, 0.5)])) is none
}

expect flaw_in(blank_with([patch(:custard, 9.0, 2.5, 1.0, 1.0)])) is none
expect flaw_in(blank_with([slope(1.0, 2.5, 2.0, 2.0, 90, 30)])) is none

test "the tee and the cup can be exactly 1 m apart, and no closer" {
  for cup in [spot(2.0, 2.5), spot(1.6, 3.3), spot(1.8, 1.9), spot(1.0, 1.5)] {
    expect flaw_in(Layout { ..blank, cup }) is none
  }

  for cup in [spot(1.9, 2.5), spot(1.95, 2.8), spot(1.7, 3.2), spot(1.0, 2.5)] {
    expect flaw_in(Layout { ..blank, cup }) == :too_close
  }
}

// The blank hole's rails are at x = 0.3 and 9.7, and at y = 0.3 and 4.7.
test "the tee and the cup can be exactly 0.2 m from each rail, and no closer" {
  for (x, y, outward_x, outward_y) in [
    (10, 40, -1, 0), (190, 40, 1, 0), (100, 10, 0, -1), (100, 90, 0, 1),
  ] {
    for out in 0..=6 {
      place = Spot { x: x + out * outward_x, y: y + out * outward_y }
      middle = spot(5.0, 2.5)
      for (marker, layout) in [
        (Marker.tee, Layout { ..blank, tee: place, cup: middle }),
        (Marker.cup, Layout { ..blank, tee: middle, cup: place }),
      ] {
        found = flaw_in(layout)
        expect match out {
          0 => found is none
          1..=3 => found == :crowded(marker)
          4 => found == :crowded(marker) or found == :off_fairway(marker)
          else => found == :off_fairway(marker)
        }
      }
    }
  }
}

test "a post, whose radius is 0.24 m, has to be 0.2 m clear too" {
  for y in [2.5, 2.8, 2.9] {
    expect flaw_in(blank_with([post(5.0, 1.0), post(9.0, y)])) == :crowded(:cup)
    expect flaw_in(blank_with([post(1.0, y), post(5.0, 1.0)])) == :crowded(:tee)
  }

  expect flaw_in(blank_with([post(9.0, 2.95), post(1.45, 2.5)])) is none
}

test "inside any rails, a ball can be put on any tee that's allowed" {
  set_time_limit(120s)
  rails = each(1..=hole_count)
  layout = Layout { ..course.layout(rails), pieces: [post(5.0, 1.2)] }
  for x in 0..=last_x {
    for y in 0..=last_y {
      moved = Layout { ..layout, tee: Spot { x, y } }
      if flaw_in(moved) is none { expect Play(moved.hole()).strokes() == 0 }
    }
  }
}
