fn at(latitude: Latitude, longitude: Longitude) -> Parish {
  Parish { name: "Somewhere", latitude, longitude }
}

test "York is about 280 km from London" {
  expect 278.0 < at(53.962, -1.082).km_from(at(51.514, -0.098)) < 282.0
}

test "degrees of longitude shrink toward the poles, and join at the date line" {
  expect at(60.0, 0.0).is_near(at(60.0, 0.14))
  expect not at(0.0, 0.0).is_near(at(0.0, 0.14))
  expect at(-16.8, 179.99).is_near(at(-16.8, -179.99))
}

test "neighbors are at most one strip apart" (a: Parish, b: Parish, step: i8) {
  expect a.km_from(b) >= 0.0
  near = Latitude.of(a.latitude + F64(step) / 1000.0) else return
  other = at(near, a.longitude)
  if a.is_near(other) { expect (a.strip() - other.strip()).abs() <= 1 }
}
