// Nothing makes up for directions that are missing.

import random
import vectors { vec3 }
import ./calibration { FitLimits }
import ./draws { pick }
import ./tumbles { Shape, any_axes, any_limits, any_noise, any_part, any_spikes, any_wait }
import ./tumbles { anywhere, band, calibrate_from, calibration_of, circle, cycled, even_tumble }
import ./tumbles { junk, level_turns, noisy_readings, sensed, then_an_hour, too_few, with_noise }
import ./tumbles { with_wait }

test "one or two turns are refused" (seed: u32) {
  var rng = random.new(seed)
  axes = any_axes(edit rng)
  directions = match each(0..5) {
    0 => circle(axes.x, 90.0)
    1 => circle(axes.x, 25.0)
    2 => circle(axes.x, 90.0) + circle(axes.y, 90.0)
    3 => circle(axes.x, 45.0) + circle(axes.x, 135.0)
    else => circle(axes.x, 180.0 * rng.float()) + circle(axes.y, 180.0 * rng.float())
  }

  expect calibrate_from(edit rng, directions, each(0.0, 0.01)) fails :too_few_directions
}

test "a hole is refused if it's wide, however well the rest fits" (seed: u32) {
  var rng = random.new(seed)
  hole = any_axes(edit rng).x
  all = anywhere(edit rng, 2000)
  degrees = each(20.0, 42.0, 90.0)
  directions = all.filter(d => d.dot(hole) < degrees.to_radians().cos())
  if degrees < 38.0 {
    expect calibrate_from(edit rng, directions, 0.0) succeeds
  } else {
    expect calibrate_from(edit rng, directions, 0.0) fails :too_few_directions
  }
}

// ## Junk and spikes

test "junk doesn't make up for the directions that a level turn misses" {
  // With the most junk, the few readings that land on the sphere by chance cover it by themselves.
  (good, bad) = each((20_000, 60), (20_000, 180), (70_000, 600))
  var rng = random.new(each(0..8))
  directions = level_turns(good) + junk(edit rng, bad, 0.5)
  expect calibrate_from(edit rng, directions, 0.005) fails :too_few_directions
}

test "junk within 10% of the field's strength doesn't make up for what a level turn misses" {
  var rng = random.new(each(0..4))
  directions = level_turns(20_000) + junk(edit rng, each(60, 180, 600), 0.1)
  expect calibrate_from(edit rng, directions, 0.005) fails :too_few_directions
}

test "junk doesn't fill a hole" (seed: u32) {
  var rng = random.new(seed)
  hole = any_axes(edit rng).x
  rest = anywhere(edit rng, 2000).filter(d => d.dot(hole) < 50.0.to_radians().cos())
  strength = each(0.8, 1.2)
  filling = circle(hole, 20.0).chunks(20).map(arc => arc[0] * strength)
  expect calibrate_from(edit rng, rest + filling, 0.0) fails :too_few_directions
}

test "readings that are twice as far off as the limit on scatter never cover a gap" (seed: u32) {
  var rng = random.new(seed)
  good = too_few(edit rng, each(Shape.all))
  spread = each(0.02, 0.1)
  bad = anywhere(edit rng, 100 + rng.below(100)).map(d => {
    miss = 0.06 + spread * rng.float()
    d * if rng.chance(0.5) { 1.0 + miss } else { 1.0 - miss }
  })

  // Circles leave the fit free to follow the junk, and if it goes too far the reason is :poor_fit.
  directions = cycled(good, 5000) + bad
  expect calibrate_from(edit rng, directions, 0.002) fails :too_few_directions | :poor_fit
}

test "spikes don't fill a hole, however much scatter is allowed" {
  var rng = random.new(1)
  up = vec3(0.0, 0.0, 1.0)
  rest = anywhere(edit rng, 4000).filter(d => d.dot(up) < 50.0.to_radians().cos())
  readings = noisy_readings(edit rng, rest + [up * 1.6], 0.0)
  limits = FitLimits { max_scatter: each(0.03, 0.5) }
  expect calibration_of(readings, limits) fails :too_few_directions
}

test "spikes never make up for missing directions" (seed: u32) {
  var rng = random.new(seed)
  turns = too_few(edit rng, each(Shape.all))
  good = noisy_readings(edit rng, cycled(turns, 20_000), 0.006)
  expect calibration_of(good + any_spikes(edit rng, 1 + rng.below(100))) fails :too_few_directions
    | :poor_fit
}

// ## Waits and noise

test "an hour on the bench with one noisy axis doesn't fill a hole" {
  readings = then_an_hour(even_tumble.filter(d => d.z <= 0.5), each(45.0, 60.0), u64(each(1, 2)))
  expect calibration_of(readings) fails :too_few_directions
}

test "no limits and no noise make up for missing directions" (seed: u32) {
  var rng = random.new(seed)
  hole = any_axes(edit rng).x
  directions = any_part(edit rng, hole)
  readings = with_noise(edit rng, directions, any_noise(edit rng, 0.3 * rng.float().powi(2)))
  expect calibration_of(readings.map(sensed), any_limits(edit rng)) fails :too_few_directions
    | :poor_fit
}

test "a band that's noisy in x and y isn't stretched over its poles" {
  var rng = random.new(u64(each(1..=12)))
  readings = with_noise(edit rng, band(34.0.to_radians()), vec3(0.095, 0.095, 0.01))
  expect calibration_of(readings, FitLimits { max_scatter: 0.1 }) fails :too_few_directions
}

test "no noise within the limit hides a hole that's over 42°, wait or no wait" (seed: u32) {
  var rng = random.new(seed)
  directions = band((28.0 + 14.0 * rng.float()).to_radians())
  level = 0.065 + 0.045 * rng.float()
  levels = vec3(1.0, pick(edit rng, [1.0, 1.0, 0.5]), pick(edit rng, [0.05, 0.3, 1.0])) * level
  tumble = with_noise(edit rng, directions, levels)
  wait = with_noise(edit rng, any_wait(edit rng, directions), levels * pick(edit rng, [0.0, 1.0]))
  if tumble.all(reading => reading.normalize_or_zero().z < 43.0.to_radians().cos()) {
    readings = if rng.chance(0.5) { tumble } else { with_wait(edit rng, tumble, wait) }
    expect calibration_of(readings.map(sensed), any_limits(edit rng)) fails :too_few_directions
      | :poor_fit
  }
}
