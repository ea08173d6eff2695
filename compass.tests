// Good readings are calibrated accurately, with a wait or without.

import random
import vectors { vec3 }
import ./columns { Columns }
import ./tumbles { any_axes, any_cover, any_crowd, any_noise, any_wait, anywhere, calibrate_from }
import ./tumbles { calibration_of, circle, even_tumble, level_field, sensed, then_an_hour }
import ./tumbles { with_noise, with_wait, worst_error }

test "a calibration undoes hard and soft iron" (seed: u32) {
  var rng = random.new(seed)
  directions = anywhere(edit rng, 400)
  exact = calibrate_from(edit rng, directions, 0.0)
  expect worst_error(edit rng, exact) < 1e-5
  noisy = calibrate_from(edit rng, directions, 0.01)
  expect worst_error(edit rng, noisy) < 0.01
}

test "the readings can be in any unit" {
  var rng = random.new(1)
  (all, unit) = (anywhere(edit rng, 500), each(1e-30, 1e-6, 1e30))
  calibration = calibrate(Columns.of(all.map(d => sensed(d) * unit)).axes())
  expect all.all(d => (calibration.correct(sensed(d) * unit) - d).length() < 1e-5)
}

test "full turns about three axes are enough, even after a long wait on the bench" (seed: u32) {
  var rng = random.new(seed)
  axes = any_axes(edit rng)
  turns = circle(axes.x, 90.0) + circle(axes.y, 90.0) + circle(axes.z, 90.0)
  calibration = calibrate_from(edit rng, List.filled(each(0, 1000), axes.x) + turns, 0.005)
  expect worst_error(edit rng, calibration) < 0.01
}

test "an hour on the bench doesn't spoil a minute's tumble" {
  var rng = random.new(1)
  directions = List.filled(90_000, vec3(0.0, 0.6, -0.8)) + anywhere(edit rng, 1500)
  calibration = calibrate_from(edit rng, directions, 0.02)
  expect worst_error(edit rng, calibration) < 0.01
}

test "an hour on the bench doesn't cost a tumble, although one axis is noisier" {
  set_time_limit(120s)
  calibration = calibration_of(then_an_hour(even_tumble, each(45.0, 60.0), u64(each(1..=10))))
  for heading in -179..180 {
    field = calibration.correct(level_field(60.0, F64(heading)))
    expect (field.y.atan2(field.x).to_degrees() - F64(heading)).abs() <= 1.0
  }
}

test "no wait costs a tumble while the scatter is within the limit" (seed: u32) {
  var rng = random.new(seed)
  (levels, step) = if rng.chance(0.7) {
    (any_noise(edit rng, 0.005 + 0.015 * rng.float()), 1e-9)
  } else {
    // Whole counts, in a field of 20.
    (any_noise(edit rng, 0.012 * rng.float()), 0.05)
  }

  var directions = any_cover(edit rng)
  for _ in 0..1 + rng.below(2) {
    directions = with_wait(edit rng, directions, any_wait(edit rng, even_tumble))
  }

  fields = with_noise(edit rng, directions, levels).map(d => d.map(c => (c / step).round() * step))
  if closeness.scatter(fields) <= 0.029 {
    expect worst_error(edit rng, calibration_of(fields.map(sensed))) < 0.04
  }
}

test "a tumble between two waits is calibrated despite a spike, unless it has a hole" {
  tumble = even_tumble.map(d => vec3(31.0, -12.0, 70.0) + d.times(vec3(54.0, 45.0, 49.0)))
  var readings = List.filled(1500, tumble[0]) + tumble + List.filled(1500, tumble[1499])
  readings[700] = vec3(10_000.0, 0.0, 0.0)
  found = calibration_of(readings)
  expect (found.offset - vec3(31.0, -12.0, 70.0)).max_abs_component() <= 0.001
  scales = vec3(found.matrix.x.x, found.matrix.y.y, found.matrix.z.z)
  expect (scales.times(vec3(54.0, 45.0, 49.0)) - vec3(1.0, 1.0, 1.0)).max_abs_component() <= 0.0001
  expect calibration_of(readings.filter(reading => reading.z <= 94.5)) fails :too_few_directions
}

test "however long the collar stays in a few poses, the error is within the noise" (seed: u32) {
  var rng = random.new(seed)
  noise_level = 0.002 + 0.013 * rng.float()
  directions = any_cover(edit rng) + any_crowd(edit rng, 60_000)
  calibration = calibrate_from(edit rng, directions, noise_level)
  expect worst_error(edit rng, calibration) < 1.5 * noise_level
}
