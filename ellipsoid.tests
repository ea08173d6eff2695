import random
import extra/space { Quat }
import ./demo/sensors { noise }

type Axis = Int where 1 <= it <= 5

test "an ellipsoid is recovered from points on it" (seed: u32, a: Axis, b: Axis, c: Axis) {
  var rng = random.new(seed)
  center = noise(edit rng) * 1000.0
  turn = Mat3.from_quat(Quat.from_euler(:zyx, rng.normal(), rng.normal(), rng.normal()))
  axes = vec3(F64(a), F64(b), F64(c)) * each(0.001, 40.0)
  from_sphere = turn.times(Mat3.from_scale(axes)).times(turn.transpose())
  var directions = List<Vec3<F64>>()
  for _ in 0..40 { directions.push(noise(edit rng).normalize_or_zero()) }

  points = directions.map(direction => center + from_sphere.apply(direction))
  found = fit(points) else panic("no fit")
  expect found.stretch.is_near(F64(max(a, max(b, c))) / F64(min(a, min(b, c))), 1e-5)
  for at, point in points {
    expect (found.to_sphere.apply(point - found.center) - directions[at]).length() < 1e-6
  }
}

fn ring(radius: F64, z: F64) -> List<Vec3<F64>> {
  List.filled_by(20, i => vec3(radius * F64(i).cos(), radius * F64(i).sin(), z))
}

test "points that many surfaces pass through have no fit" {
  expect fit([]) is none
  expect fit(List.filled(20, vec3(1.0, 2.0, 3.0))) is none
  expect fit(ring(1.0, 0.0)) is none
  expect fit(ring(1.0, 0.5) + ring(1.0, -0.5)) is none
}

test "a barrel has a fit, and an hourglass has none" {
  expect fit(ring(1.0, 1.0) + ring(1.5, 0.0) + ring(1.0, -1.0)) is not none
  expect fit(ring(1.0, 1.0) + ring(0.7, 0.0) + ring(1.0, -1.0)) is none
}
