// The limits on scatter and stretch decide which fits are close enough.

import math { pi }
import random
import vectors { vec3 }
import ./calibration { FitLimits }
import ./columns { Columns }
import ./compass { calibrate }
import ./demo/sensors { noise }
import ./tumbles { anywhere, calibration_of, even_tumble, junk, noisy_band, noisy_readings }
import ./tumbles { sensed, spikes_of, with_noise }

test "a caller can allow more stretch or scatter" {
  var rng = random.new(1)
  all = anywhere(edit rng, 500)
  long = Columns.of(all.map(d => vec3(2.5 * d.x, d.y, d.z)))
  expect calibrate(long.axes()) fails :poor_fit
  expect calibrate(long.axes(), FitLimits { max_stretch: 3.0 }) succeeds
  noisy = Columns.of(all.map(d => d + noise(edit rng) * 0.05))
  expect calibrate(noisy.axes(), FitLimits { max_scatter: 0.06 }) succeeds
}

test "junk that takes the scatter over its limit gets a calibration refused" {
  // Ten junk readings in 2,000 seldom scatter by over 3%. A long search found that with this seed
  // they just do, so the numbers have to be drawn in this order.
  var rng = random.new(1_694_614_539)
  directions = anywhere(edit rng, 2000) + junk(edit rng, 10, 0.5)
  columns = Columns.of(directions.map(d => sensed(d + noise(edit rng) * 0.005)))
  expect calibrate(columns.axes()) fails :poor_fit
  expect calibrate(columns.axes(), FitLimits { max_scatter: 0.032 }) succeeds
}

test "spikes are forgiven if they're over 50% off, and no more than 1 in 200" {
  var rng = random.new(1)
  good = noisy_readings(edit rng, anywhere(edit rng, 1990), 0.0)
  strict = FitLimits { max_scatter: 0.01 }
  bad = spikes_of(edit rng, 10, each(0.0, 0.49, 1.51, 1e30))
  expect calibration_of(good + bad, strict) succeeds
  expect calibration_of(good[1..] + bad, strict) fails _
  expect calibration_of(good + spikes_of(edit rng, 10, each(0.51, 1.49)), strict) fails :poor_fit
}

test "a noisy tumble is a poor fit, even after a wait in a pose that hides the noise" {
  var rng = random.new(1)
  directions = even_tumble + List.filled(each(0, 1500), vec3(1.0, 0.0, 0.0))
  readings = with_noise(edit rng, directions, vec3(0.01, 0.01, each(0.06, 0.1)))
  expect calibration_of(readings) fails :poor_fit
}

test "a very noisy compass is refused, however much scatter is allowed" {
  limits = FitLimits { max_scatter: each(0.1, 0.15, 1.0) }
  wait = List.filled(each(0, 30_000), vec3(1.0, 0.0, 0.0))
  expect calibration_of(noisy_band(pi / 6.0) + wait, limits) fails :too_few_directions
  expect calibration_of(noisy_band(pi / 2.0) + wait, limits) fails :poor_fit
}

test "a collar that never moved is a poor fit, however much scatter is allowed" {
  var rng = random.new(1)
  still = List.filled_by(3000, _ => vec3(0.5, 0.0, -0.866) + noise(edit rng) * 0.006)
  expect calibration_of(still, FitLimits { max_scatter: each(0.4, 1.0) }) fails :poor_fit
}
