fn letter_l() -> Outline {
  rounded([(0.0, 0.0), (2.0, 0.0), (2.0, 3.0), (5.0, 3.0), (5.0, 5.0), (0.0, 5.0)], 0.5)
}

test "an outline contains its arms, but not the gap between them or a corner that was cut off" {
  shape = letter_l()
  expect shape.contains(at(1.0, 1.0)) and shape.contains(at(4.0, 4.0))
  expect not shape.contains(at(4.0, 1.0))
  expect not shape.contains(at(0.05, 0.05))
  expect not shape.contains(at(-1.0, 4.0))
}

test "a point that's level with a corner is counted once" {
  diamond = Outline([at(1.0, 0.0), at(2.0, 1.0), at(1.0, 2.0), at(0.0, 1.0)])
  expect diamond.contains(at(1.0, 1.0))
  expect not diamond.contains(at(0.5, 0.0))
}

test "the nearest edge is found from either side, but only within reach" {
  shape = letter_l()
  for point in [at(1.95, 1.5), at(2.05, 1.5)] {
    edge = shape.edge_near(point, 0.1) else panic("no edge was found")
    expect edge.distance_to(at(2.0, 1.5)) < 1e-9
  }

  expect shape.edge_near(at(1.8, 1.5), 0.1) is none
}

test "corners that meet still have an edge" {
  pebble = rounded([(0.0, 0.0), (1.0, 0.0), (1.0, 1.0), (0.0, 1.0)], 9.0)
  expect pebble.edge_near(at(0.5, -0.05), 0.1) == at(0.5, 0.0)
}

test "a blob with no waves is an ellipse" (x: u8, y: u8) {
  point = at(F64(x) / 50.0 - 2.5, F64(y) / 50.0 - 2.5)
  radii = (point.x / 2.0).hypot(point.y)
  if (radii - 1.0).abs() < 0.01 { return }
  expect blob(at(0.0, 0.0), 2.0, 1.0, wave_height: 0.0).contains(point) == (radii < 1.0)
}
