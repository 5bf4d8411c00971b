test "a wide canvas has the table lying down, in the middle" {
  camera = Camera(1200.0, 500.0)
  expect camera.to_screen(at(0.0, 0.0)) == at(100.0, 0.0)
  expect camera.to_screen(at(10.0, 5.0)) == at(1100.0, 500.0)
}

test "a tall canvas has the table's left end at the bottom" {
  camera = Camera(300.0, 500.0)
  expect camera.to_screen(at(0.0, 0.0)) == at(25.0, 500.0)
  expect camera.to_screen(at(10.0, 5.0)) == at(275.0, 0.0)
}

test "a pixel leads back to its place" (width: u16, height: u16, x: u8, y: u8) {
  camera = Camera(F64(width) + 1.0, F64(height) + 1.0)
  place = at(F64(x) / 25.0, F64(y) / 50.0)
  expect camera.to_table(camera.to_screen(place)).distance_to(place) < 1e-6
}
