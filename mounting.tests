import vectors { vec3 }

fn takes(mounting: Mounting, from: Vec3<F64>, to: Vec3<F64>) -> Bool {
  (to_animal(mounting).apply(from) - to).length() < 1e-12
}

test "each angle turns the way that it's described" {
  (forward, left, up) = (vec3(1.0, 0.0, 0.0), vec3(0.0, 1.0, 0.0), vec3(0.0, 0.0, 1.0))
  right = vec3(0.0, -1.0, 0.0)
  expect takes(Mounting {}, forward, forward)
  expect takes(Mounting { yaw: 90.0 }, forward, right)
  expect takes(Mounting { pitch: 90.0 }, forward, up)
  expect takes(Mounting { roll: 90.0 }, left, up)

  // The roll is about the collar's own x axis, wherever that points.
  expect takes(Mounting { yaw: 90.0, roll: 90.0 }, forward, right)
}

test "a mounting from a level reading makes that reading point up" (x: i8, y: i8, z: i8, yaw: i8) {
  gravity = vec3(F64(x), F64(y), F64(z))
  mounting = Mounting.from_level(gravity, F64(yaw))
  expect (mounting is none) == (x == 0 and y == 0 and z == 0)
  if mounting is some(found) {
    expect takes(found, gravity / gravity.length(), vec3(0.0, 0.0, 1.0))
  }
}

expect Mounting.from_level(vec3(F64.nan(), 0.0, 1.0)) is none
