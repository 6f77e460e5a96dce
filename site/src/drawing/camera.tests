import vectors { vec3 }

test "the focus is in the middle, and what's higher or further away is above it" {
  camera = Camera(vec3(0.0, 0.0, 0.0), 50.0, 0.5)
  expect camera.project(vec3(200.0, 0.0, 0.0)) == vec2(600.0, 375.0)
  expect camera.project(vec3(0.0, -200.0, 0.0)).y < 375.0
  expect camera.project(vec3(0.0, 0.0, 200.0)).y < 375.0
}

test "pointing at where a place is drawn finds that place" (x: i8, y: i8, height: u8) {
  camera = Camera(vec3(30.0, -120.0, 40.0), 55.0, 0.6)
  place = vec3(F64(x) * 8.0, F64(y) * 8.0, F64(height))
  expect (camera.unproject(camera.project(place), place.z) - place.xy()).length() < 0.001
}
