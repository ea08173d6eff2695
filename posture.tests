// Compares the vector loop with the plain version.

import random { Rng }
import ./mounting { Mounting }
import ./plain { plain_posture }
import ./settings { Gait, Site }
import ./track { Track }
import ./world { Sample, Truth, add_samples, is_near_angle, sense, usual }

fn between(edit rng: Rng, low: F64, high: F64) -> F64 { low + (high - low) * rng.float() }

fn any_angle(edit rng: Rng) -> F64 { between(edit rng, -180.0, 180.0) }

fn any_settings(edit rng: Rng) -> Settings {
  Settings {
    ..usual,
    mounting: Mounting {
      yaw: any_angle(edit rng),
      pitch: any_angle(edit rng),
      roll: any_angle(edit rng),
    },
    site: Site {
      declination: any_angle(edit rng),
      dip: if rng.chance(0.7) { between(edit rng, -90.0, 90.0) } else { none },
      dip_tolerance: between(edit rng, 2.0, 30.0),
      strength_tolerance: between(edit rng, 0.05, 0.5),
    },
    gait: Gait { min_effort: rng.float(), base_speed: rng.float(), top_speed: 5.0 },
  }
}

// Many of these are nearly vertical, where angles are the most sensitive to rounding.
fn any_sample(edit rng: Rng, settings: Settings) -> Sample {
  truth = Truth {
    heading: any_angle(edit rng),
    pitch: if rng.chance(0.3) { between(edit rng, 88.0, 90.0) } else { any_angle(edit rng) },
    roll: any_angle(edit rng),
    effort: between(edit rng, 0.0, 2.0),
    strength: between(edit rng, 0.6, 1.4),
    dip: (settings.site.dip else 80.0) + between(edit rng, -15.0, 15.0),
  }

  var sample = sense(truth, settings)
  sample.gravity = sample.gravity * between(edit rng, 0.1, 4.5)
  sample
}

fn stored(vector: Vec3<F64>) -> Vec3<F64> { vector.to_f32().to_f64() }

fn agrees(found: F32?, plain: F64?) -> Bool {
  if plain is some(angle) { is_near_angle(found, angle) } else { found is none }
}

// Returns how many headings were compared.
fn compare(samples: [Sample], settings: Settings) -> Int {
  var track = Track.new(settings), headings = 0
  add_samples(edit track, samples)
  for i, sample in samples {
    same = Sample {
      gravity: stored(sample.gravity),
      movement: stored(sample.movement),
      field: stored(sample.field),
    }

    (found, plain) = (track.at(i), plain_posture(same, settings))
    if plain.is_borderline { continue }
    expect agrees(found.pitch, plain.pitch)
    expect agrees(found.roll, plain.roll)
    expect agrees(found.heading, plain.heading)
    expect (found.speed is none) == (plain.speed is none)
    if found.speed is some(a) and plain.speed is some(b) { expect F64(a).is_near(b, 1e-5) }
    if found.heading is some(heading) {
      expect 0.0 <= heading < 360.0
      headings += 1
    }
  }

  headings
}

test "the vector loop matches the plain version" (seed: u64, count: u8) {
  var rng = random.new(seed)
  settings = any_settings(edit rng)
  _ = compare(List.filled_by(count, _ => any_sample(edit rng, settings)), settings)
}

test "postures match the plain version on a long recording, with thousands of headings" {
  var rng = random.new(1)
  expect compare(List.filled_by(20_001, _ => any_sample(edit rng, usual)), usual) > 3000
}

test "postures match the plain version when a sensor returns any number at all" (value: F32) {
  var samples = List.filled(9, sense(Truth { heading: 30.0, pitch: 10.0 }))
  odd = F64(each(value, 0.0, F32.nan(), F32.infinity(), F32.min_value(), F32.smallest_normal()))
  (samples[0].gravity.x, samples[1].gravity.y, samples[2].gravity.z) = (odd, odd, odd)
  (samples[3].movement.x, samples[4].movement.y, samples[5].movement.z) = (odd, odd, odd)
  (samples[6].field.x, samples[7].field.y, samples[8].field.z) = (odd, odd, odd)
  _ = compare(samples, usual)
}

test "postures match the plain version for a compass that's centered far from zero" {
  var rng = random.new(1), settings = usual
  settings.calibration.offset = vec3(32_768.3, 32_700.7, 32_801.1)
  settings.site.dip = each(60.0, 80.0)  // A steep field magnifies any error in the offset.
  expect compare(List.filled_by(5000, _ => any_sample(edit rng, settings)), settings) > 500
}
