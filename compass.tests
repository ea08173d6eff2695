import math { pi }
import random { Rng }
import vectors { vec3 }
import ./columns { Columns }
import ./demo/sensors { noise }
import ./draws { pick }
import ./probes
import ./tumbles { any_axes, any_cover, any_limits, any_noise, any_part, any_spikes, any_crowd }
import ./tumbles { any_wait, anywhere, band, calibrate_from, calibration_of, circle, even_tumble }
import ./tumbles { junk, level_field, level_turns, noisy_band, noisy_readings, sensed, spikes_of }
import ./tumbles { then_an_hour, with_noise, with_wait, worst_error, worst_turn }
import ./tumbles { Shape, cycled, too_few }

test "a calibration undoes hard and soft iron" (seed: u32) {
  var rng = random.new(seed)
  directions = anywhere(edit rng, 400)
  exact = calibrate_from(edit rng, directions, 0.0)
  expect worst_error(edit rng, exact) < 1e-5
  noisy = calibrate_from(edit rng, directions, 0.01)
  expect worst_error(edit rng, noisy) < 0.01
}

test "full turns about three axes are enough, even after a long wait on the bench" (seed: u32) {
  var rng = random.new(seed)
  axes = any_axes(edit rng)
  turns = circle(axes.x, 90.0) + circle(axes.y, 90.0) + circle(axes.z, 90.0)
  calibration = calibrate_from(edit rng, List.filled(each(0, 1000), axes.x) + turns, 0.005)
  expect worst_error(edit rng, calibration) < 0.01
}

test "an hour on the bench doesn't spoil a minute's tumble" {
  var rng = random.new(1)
  directions = List.filled(90_000, vec3(0.0, 0.6, -0.8)) + anywhere(edit rng, 1500)
  calibration = calibrate_from(edit rng, directions, 0.02)
  expect worst_error(edit rng, calibration) < 0.01
}

test "however long the collar stays in a few poses, the error is within the noise" (seed: u32) {
  var rng = random.new(seed)
  noise_level = 0.002 + 0.013 * rng.float()
  directions = any_cover(edit rng) + any_crowd(edit rng, 60_000)
  calibration = calibrate_from(edit rng, directions, noise_level)
  expect worst_error(edit rng, calibration) < 1.5 * noise_level
}

test "one or two turns are refused" (seed: u32) {
  var rng = random.new(seed)
  axes = any_axes(edit rng)
  directions = match each(0..5) {
    0 => circle(axes.x, 90.0)
    1 => circle(axes.x, 25.0)
    2 => circle(axes.x, 90.0) + circle(axes.y, 90.0)
    3 => circle(axes.x, 45.0) + circle(axes.x, 135.0)
    else => circle(axes.x, 180.0 * rng.float()) + circle(axes.y, 180.0 * rng.float())
  }

  expect calibrate_from(edit rng, directions, each(0.0, 0.01)) fails :too_few_directions
}

test "junk doesn't make up for the directions that a level turn misses" {
  // With the most junk, the few readings that land on the sphere by chance cover it by themselves.
  (good, bad) = each((20_000, 60), (20_000, 180), (70_000, 600))
  var rng = random.new(each(0..8))
  directions = level_turns(good) + junk(edit rng, bad, 0.5)
  expect calibrate_from(edit rng, directions, 0.005) fails :too_few_directions
}

test "nor does junk that's all within 10% of the field's strength" {
  var rng = random.new(each(0..4))
  directions = level_turns(20_000) + junk(edit rng, each(60, 180, 600), 0.1)
  expect calibrate_from(edit rng, directions, 0.005) fails :too_few_directions
}

test "junk doesn't fill a hole" (seed: u32) {
  var rng = random.new(seed)
  hole = any_axes(edit rng).x
  rest = anywhere(edit rng, 2000).filter(d => d.dot(hole) < 50.0.to_radians().cos())
  strength = each(0.8, 1.2)
  filling = circle(hole, 20.0).chunks(20).map(arc => arc[0] * strength)
  expect calibrate_from(edit rng, rest + filling, 0.0) fails :too_few_directions
}

test "readings that are twice as far off as the limit on scatter never cover a gap" (seed: u32) {
  var rng = random.new(seed)
  good = too_few(edit rng, each(Shape.all))
  spread = each(0.02, 0.1)
  bad = anywhere(edit rng, 100 + rng.below(100)).map(d => {
    miss = 0.06 + spread * rng.float()
    d * if rng.chance(0.5) { 1.0 + miss } else { 1.0 - miss }
  })

  // Circles leave the fit free to follow the junk, and if it goes too far the reason is :poor_fit.
  directions = cycled(good, 5000) + bad
  expect calibrate_from(edit rng, directions, 0.002) fails :too_few_directions | :poor_fit
}

test "a little junk doesn't spoil readings that cover the sphere" (seed: u32) {
  var rng = random.new(seed)

  // Even if all of the junk is as far out as it can be, the scatter is under 3%.
  directions = anywhere(edit rng, 4000) + junk(edit rng, 10, 0.5)
  calibration = calibrate_from(edit rng, directions, 0.005)
  expect worst_error(edit rng, calibration) < 0.02
}

test "one spike that's too small to get a tumble refused doesn't bend its fit" {
  var rng = random.new(1)
  directions = anywhere(edit rng, 7500) + [vec3(1.8, 0.0, -2.4)]
  calibration = calibrate_from(edit rng, directions, 0.005)
  expect worst_error(edit rng, calibration) < 0.001
}

test "a few spikes don't cost a calibration, however large they are" {
  var rng = random.new(1)
  tumble = noisy_readings(edit rng, anywhere(edit rng, 7500), 0.006)
  (count, strength) = each((1, 4.0), (1, 100.0), (1, 10_000.0), (30, 4.0))
  spiked = calibration_of(tumble + spikes_of(edit rng, count, strength))
  expect worst_turn(spiked, calibration_of(tumble)) <= 0.2
  expect calibration_of(tumble + spikes_of(edit rng, 100, 4.0)) fails :poor_fit
}

test "spikes are forgiven if they're over 50% off, and no more than 1 in 200" {
  var rng = random.new(1)
  good = noisy_readings(edit rng, anywhere(edit rng, 1990), 0.0)
  strict = FitLimits { max_scatter: 0.01 }
  bad = spikes_of(edit rng, 10, each(0.0, 0.49, 1.51, 1e30))
  expect calibration_of(good + bad, strict) succeeds
  expect calibration_of(good[1..] + bad, strict) fails _
  expect calibration_of(good + spikes_of(edit rng, 10, each(0.51, 1.49)), strict) fails :poor_fit
}

test "a level turn with spikes all around has too few directions" (seed: u32) {
  var rng = random.new(seed)
  turn = noisy_readings(edit rng, level_turns(7500), each(0.0, 0.006))
  expect calibration_of(
    turn + spikes_of(edit rng, 30, each(4.0, 10_000.0))
  ) fails :too_few_directions
}

test "spikes don't fill a hole, however much scatter is allowed" {
  var rng = random.new(1)
  up = vec3(0.0, 0.0, 1.0)
  rest = anywhere(edit rng, 4000).filter(d => d.dot(up) < 50.0.to_radians().cos())
  readings = noisy_readings(edit rng, rest + [up * 1.6], 0.0)
  limits = FitLimits { max_scatter: each(0.03, 0.5) }
  expect calibration_of(readings, limits) fails :too_few_directions
}

test "up to 1 spike in 200 changes nothing, unless spikes spoil the coverage" (seed: u32) {
  var rng = random.new(seed)
  poses = any_cover(edit rng) + any_crowd(edit rng, each(0, 20_000))
  good = noisy_readings(edit rng, poses, 0.002 + 0.01 * rng.float())
  most = good.size / 199
  all = good + any_spikes(edit rng, if rng.chance(0.5) { most } else { 1 + rng.below(most) })
  clean = calibration_of(good)
  fields = all.map(reading => clean.correct(reading.to_f32().to_f64()))
  max_scatter = FitLimits {}.max_scatter
  if directions.are_enough(fields, closeness.tumble_noise(fields, max_scatter), max_scatter) {
    expect calibration_of(all) == clean
  } else {
    expect calibration_of(all) fails :too_few_directions | :poor_fit
  }
}

test "spikes never make up for missing directions" (seed: u32) {
  var rng = random.new(seed)
  turns = too_few(edit rng, each(Shape.all))
  good = noisy_readings(edit rng, cycled(turns, 20_000), 0.006)
  expect calibration_of(good + any_spikes(edit rng, 1 + rng.below(100))) fails :too_few_directions
    | :poor_fit
}

test "as much junk as the limit on scatter allows never costs any accuracy" (seed: u32) {
  var rng = random.new(seed)
  good = anywhere(edit rng, 1000 + rng.below(5000))

  // Anything from one large spike to many small ones, that take the scatter to at most 2.5%.
  room = 0.025.powi(2) * F64(good.size)
  miss = 0.15 * (room.sqrt() / 0.15).pow(rng.float())
  count = (room / miss.powi(2)).to_int() else panic("no room")
  strength = if miss < 1.0 and rng.chance(0.5) { 1.0 - miss } else { 1.0 + miss }
  scattered = anywhere(edit rng, count).map(d => d * strength)
  bad = if rng.chance(0.5) { scattered } else { scattered.map(_ => scattered[0]) }
  calibration = calibrate_from(edit rng, good + bad, 0.002)
  expect worst_error(edit rng, calibration) < 0.002
}

test "junk that takes the scatter over its limit gets a calibration refused" {
  var rng = random.new(1_694_614_539)
  directions = anywhere(edit rng, 2000) + junk(edit rng, 10, 0.5)
  columns = Columns.of(directions.map(d => sensed(d + noise(edit rng) * 0.005)))
  expect calibrate(columns.axes()) fails :poor_fit
  expect calibrate(columns.axes(), FitLimits { max_scatter: 0.032 }) succeeds
}

test "a hole is refused if it's wide, however well the rest fits" (seed: u32) {
  var rng = random.new(seed)
  hole = any_axes(edit rng).x
  all = anywhere(edit rng, 2000)
  degrees = each(20.0, 42.0, 90.0)
  directions = all.filter(d => d.dot(hole) < degrees.to_radians().cos())
  if degrees < 38.0 {
    expect calibrate_from(edit rng, directions, 0.0) succeeds
  } else {
    expect calibrate_from(edit rng, directions, 0.0) fails :too_few_directions
  }
}

test "a refusal says what was wrong" {
  var rng = random.new(1)
  up = vec3(0.0, 0.0, 1.0)
  all = anywhere(edit rng, 500)
  expect calibrate_from(edit rng, [], 0.0) fails :too_few_directions
  expect calibrate_from(edit rng, List.filled(500, up), 0.0) fails :too_few_directions
  expect calibrate_from(edit rng, circle(up, 25.0), 0.01) fails :too_few_directions

  // Noise points every way, but it isn't a sphere.
  expect calibrate_from(edit rng, List.filled(500, up), 0.01) fails :poor_fit
  expect calibrate_from(edit rng, all, 0.05) fails :poor_fit
  expect calibrate_from(edit rng, all + List.filled(3, up * 20.0), 0.0) fails :poor_fit
  expect calibrate_from(edit rng, all + [up * F64.nan()], 0.0) fails :not_finite(500)
}

test "the readings can be in any unit" {
  var rng = random.new(1)
  (all, unit) = (anywhere(edit rng, 500), each(1e-30, 1e-6, 1e30))
  calibration = calibrate(Columns.of(all.map(d => sensed(d) * unit)).axes())
  expect all.all(d => (calibration.correct(sensed(d) * unit) - d).length() < 1e-5)
}

test "a caller can allow more stretch or scatter" {
  var rng = random.new(1)
  all = anywhere(edit rng, 500)
  long = Columns.of(all.map(d => vec3(2.5 * d.x, d.y, d.z)))
  expect calibrate(long.axes()) fails :poor_fit
  expect calibrate(long.axes(), FitLimits { max_stretch: 3.0 }) succeeds
  noisy = Columns.of(all.map(d => d + noise(edit rng) * 0.05))
  expect calibrate(noisy.axes(), FitLimits { max_scatter: 0.06 }) succeeds
}

test "a very noisy compass is refused, however much scatter is allowed" {
  limits = FitLimits { max_scatter: each(0.1, 0.15, 1.0) }
  wait = List.filled(each(0, 30_000), vec3(1.0, 0.0, 0.0))
  expect calibration_of(noisy_band(pi / 6.0) + wait, limits) fails :too_few_directions
  expect calibration_of(noisy_band(pi / 2.0) + wait, limits) fails :poor_fit
}

test "so is a collar that never moved" {
  var rng = random.new(1)
  still = List.filled_by(3000, _ => vec3(0.5, 0.0, -0.866) + noise(edit rng) * 0.006)
  expect calibration_of(still, FitLimits { max_scatter: each(0.4, 1.0) }) fails :poor_fit
}

test "no limits and no noise make up for missing directions" (seed: u32) {
  var rng = random.new(seed)
  hole = any_axes(edit rng).x
  directions = any_part(edit rng, hole)
  readings = with_noise(edit rng, directions, any_noise(edit rng, 0.3 * rng.float().powi(2)))
  expect calibration_of(readings.map(sensed), any_limits(edit rng)) fails :too_few_directions
    | :poor_fit
}

test "an hour on the bench doesn't cost a tumble, although one axis is noisier" {
  set_time_limit(120s)
  calibration = calibration_of(then_an_hour(even_tumble, each(45.0, 60.0), u64(each(1..=10))))
  for heading in -179..180 {
    field = calibration.correct(level_field(60.0, F64(heading)))
    expect (field.y.atan2(field.x).to_degrees() - F64(heading)).abs() <= 1.0
  }
}

test "nor does it fill a hole" {
  readings = then_an_hour(even_tumble.filter(d => d.z <= 0.5), each(45.0, 60.0), u64(each(1, 2)))
  expect calibration_of(readings) fails :too_few_directions
}

test "a tumble between two waits is calibrated despite a spike, unless it has a hole" {
  tumble = even_tumble.map(d => vec3(31.0, -12.0, 70.0) + d.times(vec3(54.0, 45.0, 49.0)))
  var readings = List.filled(1500, tumble[0]) + tumble + List.filled(1500, tumble[1499])
  readings[700] = vec3(10_000.0, 0.0, 0.0)
  found = calibration_of(readings)
  expect (found.offset - vec3(31.0, -12.0, 70.0)).max_abs_component() <= 0.001
  scales = vec3(found.matrix.x.x, found.matrix.y.y, found.matrix.z.z)
  expect (scales.times(vec3(54.0, 45.0, 49.0)) - vec3(1.0, 1.0, 1.0)).max_abs_component() <= 0.0001
  expect calibration_of(readings.filter(reading => reading.z <= 94.5)) fails :too_few_directions
}

test "no wait costs a tumble while the scatter is within the limit" (seed: u32) {
  var rng = random.new(seed)
  (levels, step) = if rng.chance(0.7) {
    (any_noise(edit rng, 0.005 + 0.015 * rng.float()), 1e-9)
  } else {
    // Whole counts, in a field of 20.
    (any_noise(edit rng, 0.012 * rng.float()), 0.05)
  }

  var directions = any_cover(edit rng)
  for _ in 0..1 + rng.below(2) {
    directions = with_wait(edit rng, directions, any_wait(edit rng, even_tumble))
  }

  fields = with_noise(edit rng, directions, levels).map(d => d.map(c => (c / step).round() * step))
  if closeness.scatter(fields) <= 0.029 {
    expect worst_error(edit rng, calibration_of(fields.map(sensed))) < 0.04
  }
}

test "stretched turns are a poor fit, even after a wait" {
  turns = List.filled_by(360, a => F64(a).to_radians()).flat_map(a => {
    (sin, cos) = (a.sin(), a.cos())
    [vec3(cos, sin, 0.0), vec3(cos, 0.0, 2.2 * sin), vec3(0.0, cos, 2.2 * sin)]
  })

  readings = turns + List.filled(each(0, 1500), vec3(1.0, 0.0, 0.0))
  expect calibration_of(readings) fails :poor_fit
  calibration = calibration_of(readings, FitLimits { max_stretch: 2.5 })
  expect (calibration.matrix.z.z * 2.2).is_near(1.0, 0.001)
}

test "a noisy tumble is a poor fit, even after a wait in a pose that hides the noise" {
  var rng = random.new(1)
  directions = even_tumble + List.filled(each(0, 1500), vec3(1.0, 0.0, 0.0))
  readings = with_noise(edit rng, directions, vec3(0.01, 0.01, each(0.06, 0.1)))
  expect calibration_of(readings) fails :poor_fit
}

test "what points every way is a poor fit if it's stretched or noisy, wait or no wait" (seed: u32) {
  var rng = random.new(seed)
  (axes, cover) = (any_axes(edit rng), any_cover(edit rng))
  (stretch, level) = if rng.chance(0.5) {
    (2.1 + 3.0 * rng.float(), 0.02 * rng.float())
  } else {
    (1.0 + 0.5 * rng.float(), 0.04 + 0.02 * rng.float())
  }

  levels = any_noise(edit rng, level)
  tumble = with_noise(edit rng, cover, levels)
  wait = with_noise(edit rng, any_wait(edit rng, even_tumble), levels)
  readings = each(tumble, with_wait(edit rng, tumble, wait))
  stretched = readings.map(d => d + axes.x * (d.dot(axes.x) * (stretch - 1.0)))
  expect calibration_of(stretched) fails :poor_fit
}

test "what doesn't point every way has too few directions, even after a wait" (seed: u32) {
  var rng = random.new(seed)
  directions = too_few(edit rng, pick(edit rng, Shape.all), narrowest: 20.0)
  all = with_wait(edit rng, directions, any_wait(edit rng, directions))
  readings = with_noise(edit rng, all, any_noise(edit rng, 0.01 * rng.float()))
  expect calibration_of(readings.map(sensed)) fails :too_few_directions
}

test "a band that's noisy in x and y isn't stretched over its poles" {
  var rng = random.new(u64(each(1..=12)))
  readings = with_noise(edit rng, band(34.0.to_radians()), vec3(0.095, 0.095, 0.01))
  expect calibration_of(readings, FitLimits { max_scatter: 0.1 }) fails :too_few_directions
}

test "no noise within the limit hides a hole that's over 42°, wait or no wait" (seed: u32) {
  var rng = random.new(seed)
  directions = band((28.0 + 14.0 * rng.float()).to_radians())
  level = 0.065 + 0.045 * rng.float()
  levels = vec3(1.0, pick(edit rng, [1.0, 1.0, 0.5]), pick(edit rng, [0.05, 0.3, 1.0])) * level
  tumble = with_noise(edit rng, directions, levels)
  wait = with_noise(edit rng, any_wait(edit rng, directions), levels * pick(edit rng, [0.0, 1.0]))
  if tumble.all(reading => reading.normalize_or_zero().z < 43.0.to_radians().cos()) {
    readings = if rng.chance(0.5) { tumble } else { with_wait(edit rng, tumble, wait) }
    expect calibration_of(readings.map(sensed), any_limits(edit rng)) fails :too_few_directions
      | :poor_fit
  }
}

test "every direction is within 4° of a probe" (seed: u32) {
  var rng = random.new(seed)
  near = 4.0.to_radians().cos()
  for direction in anywhere(edit rng, 50) + [vec3(0.0, 0.0, 1.0), vec3(0.0, 0.0, -1.0)] {
    expect probes.targets.any(target => target.dot(direction) >= near)
  }
}
