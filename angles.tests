test "atan2 matches the library's all the way around, at any scale" {
  radius = each(1e-6, 1.0, 1e6)
  for step in -3599..3600 {
    angle = (F64(step) / 20.0).to_radians()
    (y, x) = (F32(radius * angle.sin()), F32(radius * angle.cos()))
    expect F64(atan2(y, x)).is_near(F64(y).atan2(F64(x)).to_degrees(), 0.0001)
  }
}

expect atan2(0.0, 2.0) == 0.0 and atan2(0.0, -2.0) == 180.0
expect atan2(2.0, 0.0) == 90.0 and atan2(-2.0, 0.0) == -90.0
expect atan2(0.0, 0.0).is_nan()

test "sin_cos matches the library's for a turn each way" {
  for step in -7200..=7200 {
    degrees = F32(step) / 20.0
    (sin, cos) = sin_cos(degrees)
    expect F64(sin).is_near(F64(degrees).to_radians().sin(), 1e-6)
    expect F64(cos).is_near(F64(degrees).to_radians().cos(), 1e-6)
  }
}

expect wrap_to_360(90.0) == 90.0 and wrap_to_360(-90.0) == 270.0
expect wrap_to_360(-360.0) == 0.0 and wrap_to_360(360.0) == 0.0 and wrap_to_360(-0.00001) == 0.0
