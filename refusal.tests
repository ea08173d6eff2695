// A refusal gives the right reason, with a wait or without.

import random
import vectors { vec3 }
import ./calibration { FitLimits }
import ./draws { pick }
import ./tumbles { Shape, any_axes, any_cover, any_noise, any_wait, anywhere, calibrate_from }
import ./tumbles { calibration_of, circle, even_tumble, level_turns, noisy_readings, sensed }
import ./tumbles { spikes_of, too_few, with_noise, with_wait }

test "a refusal says what was wrong" {
  var rng = random.new(1)
  up = vec3(0.0, 0.0, 1.0)
  all = anywhere(edit rng, 500)
  expect calibrate_from(edit rng, [], 0.0) fails :too_few_directions
  expect calibrate_from(edit rng, List.filled(500, up), 0.0) fails :too_few_directions
  expect calibrate_from(edit rng, circle(up, 25.0), 0.01) fails :too_few_directions

  // Noise points every way, but it isn't a sphere.
  expect calibrate_from(edit rng, List.filled(500, up), 0.01) fails :poor_fit
  expect calibrate_from(edit rng, all, 0.05) fails :poor_fit
  expect calibrate_from(edit rng, all + List.filled(3, up * 20.0), 0.0) fails :poor_fit
  expect calibrate_from(edit rng, all + [up * F64.nan()], 0.0) fails :not_finite(500)
}

test "a level turn with spikes all around has too few directions" (seed: u32) {
  var rng = random.new(seed)
  turn = noisy_readings(edit rng, level_turns(7500), each(0.0, 0.006))
  expect calibration_of(
    turn + spikes_of(edit rng, 30, each(4.0, 10_000.0))
  ) fails :too_few_directions
}

test "stretched turns are a poor fit, even after a wait" {
  turns = List.filled_by(360, a => F64(a).to_radians()).flat_map(a => {
    (sin, cos) = (a.sin(), a.cos())
    [vec3(cos, sin, 0.0), vec3(cos, 0.0, 2.2 * sin), vec3(0.0, cos, 2.2 * sin)]
  })

  readings = turns + List.filled(each(0, 1500), vec3(1.0, 0.0, 0.0))
  expect calibration_of(readings) fails :poor_fit
  calibration = calibration_of(readings, FitLimits { max_stretch: 2.5 })
  expect (calibration.matrix.z.z * 2.2).is_near(1.0, 0.001)
}

// Readings that point every way but are too stretched or too noisy, first without a wait and then
// with one.
fn any_poor_fit(seed: u32) -> (List<Vec3<F64>>, List<Vec3<F64>>) {
  var rng = random.new(seed)
  (axes, cover) = (any_axes(edit rng), any_cover(edit rng))
  (stretch, level) = if rng.chance(0.5) {
    (2.1 + 3.0 * rng.float(), 0.02 * rng.float())
  } else {
    (1.0 + 0.5 * rng.float(), 0.04 + 0.02 * rng.float())
  }

  levels = any_noise(edit rng, level)
  tumble = with_noise(edit rng, cover, levels)
  wait = with_noise(edit rng, any_wait(edit rng, even_tumble), levels)
  waited = with_wait(edit rng, tumble, wait)
  (stretched_along(axes.x, stretch, tumble), stretched_along(axes.x, stretch, waited))
}

fn stretched_along(axis: Vec3<F64>, stretch: F64, readings: [Vec3<F64>]) -> List<Vec3<F64>> {
  readings.map(d => d + axis * (d.dot(axis) * (stretch - 1.0)))
}

test "what points every way is a poor fit if it's stretched or noisy, wait or no wait" (seed: u32) {
  (tumble, waited) = any_poor_fit(seed)
  expect calibration_of(each(tumble, waited)) fails :poor_fit
}

// A long search found this seed, which gives three turns with 7% noise on one axis. The reason
// should be :poor_fit both times, so it's an open question in NOTES.md.
test "known fault: a quiet wait can get noisy turns refused for the wrong reason" {
  (tumble, waited) = any_poor_fit(3_515_011_876)
  expect calibration_of(tumble) fails :poor_fit
  expect calibration_of(waited) fails :too_few_directions
}

test "what doesn't point every way has too few directions, even after a wait" (seed: u32) {
  var rng = random.new(seed)
  directions = too_few(edit rng, pick(edit rng, Shape.all), narrowest: 20.0)
  all = with_wait(edit rng, directions, any_wait(edit rng, directions))
  readings = with_noise(edit rng, all, any_noise(edit rng, 0.01 * rng.float()))
  expect calibration_of(readings.map(sensed)) fails :too_few_directions
}
