// Junk and spikes don't bend the fit.

import random
import vectors { vec3 }
import ./calibration { FitLimits }
import ./closeness
import ./directions
import ./tumbles { any_cover, any_crowd, any_spikes, anywhere, calibrate_from, calibration_of }
import ./tumbles { junk, noisy_readings, spikes_of, worst_error, worst_turn }

test "a little junk doesn't spoil readings that cover the sphere" (seed: u32) {
  var rng = random.new(seed)

  // Even if all of the junk is as far out as it can be, the scatter is under 3%.
  directions = anywhere(edit rng, 4000) + junk(edit rng, 10, 0.5)
  calibration = calibrate_from(edit rng, directions, 0.005)
  expect worst_error(edit rng, calibration) < 0.02
}

test "as much junk as the limit on scatter allows never costs any accuracy" (seed: u32) {
  var rng = random.new(seed)
  good = anywhere(edit rng, 1000 + rng.below(5000))

  // Anything from one large spike to many small ones, that take the scatter to at most 2.5%.
  room = 0.025.powi(2) * F64(good.size)
  miss = 0.15 * (room.sqrt() / 0.15).pow(rng.float())
  count = (room / miss.powi(2)).to_int() else panic("no room")
  strength = if miss < 1.0 and rng.chance(0.5) { 1.0 - miss } else { 1.0 + miss }
  scattered = anywhere(edit rng, count).map(d => d * strength)
  bad = if rng.chance(0.5) { scattered } else { scattered.map(_ => scattered[0]) }
  calibration = calibrate_from(edit rng, good + bad, 0.002)
  expect worst_error(edit rng, calibration) < 0.002
}

test "one spike that's too small to get a tumble refused doesn't bend its fit" {
  var rng = random.new(1)
  directions = anywhere(edit rng, 7500) + [vec3(1.8, 0.0, -2.4)]
  calibration = calibrate_from(edit rng, directions, 0.005)
  expect worst_error(edit rng, calibration) < 0.001
}

test "a few spikes don't cost a calibration, however large they are" {
  var rng = random.new(1)
  tumble = noisy_readings(edit rng, anywhere(edit rng, 7500), 0.006)
  (count, strength) = each((1, 4.0), (1, 100.0), (1, 10_000.0), (30, 4.0))
  spiked = calibration_of(tumble + spikes_of(edit rng, count, strength))
  expect worst_turn(spiked, calibration_of(tumble)) <= 0.2
  expect calibration_of(tumble + spikes_of(edit rng, 100, 4.0)) fails :poor_fit
}

test "up to 1 spike in 200 changes nothing, unless spikes spoil the coverage" (seed: u32) {
  var rng = random.new(seed)
  poses = any_cover(edit rng) + any_crowd(edit rng, each(0, 20_000))
  good = noisy_readings(edit rng, poses, 0.002 + 0.01 * rng.float())
  most = good.size / 199
  all = good + any_spikes(edit rng, if rng.chance(0.5) { most } else { 1 + rng.below(most) })
  clean = calibration_of(good)
  fields = all.map(reading => clean.correct(reading.to_f32().to_f64()))
  max_scatter = FitLimits {}.max_scatter
  if directions.are_enough(fields, closeness.tumble_noise(fields, max_scatter), max_scatter) {
    expect calibration_of(all) == clean
  } else {
    expect calibration_of(all) fails :too_few_directions | :poor_fit
  }
}
