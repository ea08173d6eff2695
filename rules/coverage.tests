test "the spiral has only unit vectors" {
  expect spiral.all(target => target.length().is_near(1.0, 1e-12))
}

// Every direction is within 0.36° of a point of this grid.
test "every direction is within 4° of the spiral" {
  near = 3.6.to_radians().cos()
  for row in -180..=180 {
    latitude = (F64(row) / 2.0).to_radians()
    band = spiral.filter(target => (target.z.asin() - latitude).abs() < 4.0.to_radians())
    for column in 0..720 {
      longitude = (F64(column) / 2.0).to_radians()
      point = vec3(longitude.cos(), longitude.sin(), 0.0) * latitude.cos()
        + vec3(0.0, 0.0, latitude.sin())
      expect band.any(target => target.dot(point) >= near)
    }
  }
}
