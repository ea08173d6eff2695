// Makes up compass readings for the tests of calibration, and measures a calibration's error.

import random { Rng }
import vectors { Vec3, vec3 }
import extra/space { Mat3, Quat }
import ./calibration { Calibration, FitLimits }
import ./columns { Columns }
import ./compass { calibrate }
import ./demo/sensors { noise }
import ./draws { pick }

// ## Directions

pub fn anywhere(edit rng: Rng, count: Size) -> List<Vec3<F64>> {
  List.filled_by(count, _ => noise(edit rng).normalize_or_zero())
}

pub const even_tumble: List<Vec3<F64>> = List.filled_by(1500, k => {
  z = 1.0 - F64(2 * k + 1) / 1500.0
  (radius, angle) = ((1.0 - z * z).sqrt(), 2.4 * F64(k))
  vec3(radius * angle.cos(), radius * angle.sin(), z)
})

pub fn any_axes(edit rng: Rng) -> Mat3<F64> {
  Mat3.from_quat(Quat.from_rotation_vector(noise(edit rng)))
}

// A full turn about `axis`, with the field at some angle from it.
pub fn circle(axis: Vec3<F64>, degrees: F64) -> List<Vec3<F64>> {
  across = axis.unit_perpendicular() else panic("no axis")
  (sin, cos) = (degrees.to_radians().sin(), degrees.to_radians().cos())
  List.filled_by(120, i => {
    angle = (3.0 * F64(i)).to_radians()
    axis * cos + (across * angle.cos() + axis.cross(across) * angle.sin()) * sin
  })
}

// A tumble, or full turns about three axes.
pub fn any_cover(edit rng: Rng) -> List<Vec3<F64>> {
  if rng.chance(0.5) { return anywhere(edit rng, 400 + rng.below(1000)) }
  axes = any_axes(edit rng)
  circle(axes.x, 90.0) + circle(axes.y, 90.0) + circle(axes.z, 90.0)
}

// Goes through the poses in turn, over and over.
pub fn cycled(poses: [Vec3<F64>], count: Size) -> List<Vec3<F64>> {
  List.filled_by(count, i => poses[i % poses.size])
}

// A level collar that's turned around and around, where the dip is 65°.
pub fn level_turns(count: Size) -> List<Vec3<F64>> {
  cycled(circle(vec3(0.0, 0.0, -1.0), 25.0), count)
}

// The field of a level collar that faces `heading`.
pub fn level_field(dip: F64, heading: F64 = 0.0) -> Vec3<F64> {
  (down, turn) = (dip.to_radians(), heading.to_radians())
  vec3(down.cos() * turn.cos(), down.cos() * turn.sin(), -down.sin())
}

// Directions up to `edge` radians from the equator.
pub fn band(edge: F64) -> List<Vec3<F64>> {
  List.filled_by(3000, n => {
    (k, latitude) = (F64(n), edge * (F64(n) / 1499.5 - 1.0))
    vec3(latitude.cos() * k.cos(), latitude.cos() * k.sin(), latitude.sin())
  })
}

// The same with about 12% noise.
pub fn noisy_band(edge: F64) -> List<Vec3<F64>> {
  directions = band(edge)
  List.filled_by(directions.size, k => {
    directions[k] + (vec3(1.0, 2.0, 3.0) * F64(k * k)).map(angle => 0.17 * angle.sin_full_range())
  })
}

pub type Shape = one_circle | two_circles | cap

// Too few directions, in any orientation. One circle has a radius from `narrowest` up to 90°.
pub fn too_few(edit rng: Rng, shape: Shape, narrowest: F64 = 10.0) -> List<Vec3<F64>> {
  axes = any_axes(edit rng)
  match shape {
    :one_circle => circle(axes.x, narrowest + (90.0 - narrowest) * rng.float())
    :two_circles => circle(axes.x, 90.0) + circle(axes.y, 90.0)
    :cap => anywhere(edit rng, 2000).filter(d => d.dot(axes.x) < 0.5)
  }
}

// Directions that all stay at least 55° from `hole`: a band, a cap, a ring or just one.
pub fn any_part(edit rng: Rng, hole: Vec3<F64>) -> List<Vec3<F64>> {
  (all, edge) = (anywhere(edit rng, 4000), (55.0 + 25.0 * rng.float()).to_radians().cos())
  match rng.below(5) {
    0 | 1 => all.filter(d => d.dot(hole).abs() < edge)
    2 => all.filter(d => d.dot(hole) < edge)
    3 => circle(hole, 55.0 + 120.0 * rng.float())
    else => List.filled(3000, -hole)
  }
}

// ## Waits and other crowds

// The collar lies still in one of these poses.
pub fn any_wait(
  edit rng: Rng,
  poses: [Vec3<F64>],
  shortest: Size = 100,
  longest: Size = 30_100,
) -> List<Vec3<F64>> {
  List.filled(rng.between(shortest, longest), pick(edit rng, poses))
}

// Many readings in few directions. Only the first kind is a wait. In the others the collar flips
// between two poses or goes around and around, so the fit has to cope without finding a wait.
pub fn any_crowd(edit rng: Rng, longest: Size) -> List<Vec3<F64>> {
  match rng.below(3) {
    0 => any_wait(edit rng, anywhere(edit rng, 1), 0, longest)
    1 => cycled(anywhere(edit rng, 2), rng.between(0, longest))
    else => cycled(circle(any_axes(edit rng).x, 5.0 + 85.0 * rng.float()), rng.between(0, longest))
  }
}

// Puts a wait before the readings, after them or among them.
pub fn with_wait(edit rng: Rng, readings: [Vec3<F64>], wait: [Vec3<F64>]) -> List<Vec3<F64>> {
  at = pick(edit rng, [0, readings.size, rng.below(readings.size)])
  readings[..at] + wait + readings[at..]
}

// A tumble and then an hour on the bench, with z three times as noisy as x and y.
pub fn then_an_hour(tumble: [Vec3<F64>], dip: F64, seed: u64) -> List<Vec3<F64>> {
  var rng = random.new(seed)
  with_noise(edit rng, tumble + List.filled(90_000, level_field(dip)), vec3(0.01, 0.01, 0.03))
}

// ## Noise, junk and spikes

// The noise on each axis, which is the same on all three or mostly on one or two. It scatters a
// tumble by about `level`.
pub fn any_noise(edit rng: Rng, level: F64) -> Vec3<F64> {
  shape = vec3(1.0, pick(edit rng, [1.0, 1.0, 3.0]), pick(edit rng, [1.0, 3.0, 3.0, 10.0]))
  shape * (level * 3.0.sqrt() / shape.length())
}

pub fn with_noise(edit rng: Rng, directions: [Vec3<F64>], levels: Vec3<F64>) -> List<Vec3<F64>> {
  directions.map(d => d + noise(edit rng).times(levels))
}

// Readings in any direction, whose strengths are up to `spread` from the field's.
pub fn junk(edit rng: Rng, count: Size, spread: F64) -> List<Vec3<F64>> {
  anywhere(edit rng, count).map(d => d * (1.0 + spread * (2.0 * rng.float() - 1.0)))
}

pub fn spikes_of(edit rng: Rng, count: Size, strength: F64) -> List<Vec3<F64>> {
  anywhere(edit rng, count).map(d => sensed(d * strength))
}

// Scattered or in one burst, and weak, a few times too strong, or of any size that an F32 holds.
pub fn any_spikes(edit rng: Rng, count: Size) -> List<Vec3<F64>> {
  kind = rng.below(5)
  usual = 1.6 * 10.0.pow(4.0 * rng.float().powi(3))
  scattered = anywhere(edit rng, count).map(d => {
    strength = match kind {
      0 => 0.4 * rng.float()
      1 => 1.6 + 3.0 * rng.float()
      2 => 1.6 * 10.0.pow(35.0 * rng.float())
      else => usual
    }

    sensed(d * strength)
  })

  if rng.chance(0.7) { scattered } else { scattered.map(_ => scattered[0]) }
}

// ## The compass and its calibration

const hard_iron = vec3(310.0, -120.0, 75.0)

const soft_iron = Mat3 {
  x: vec3(55.0, 4.0, -2.0),
  y: vec3(4.0, 43.0, 3.0),
  z: vec3(-2.0, 3.0, 49.0),
}

pub fn sensed(direction: Vec3<F64>) -> Vec3<F64> { hard_iron + soft_iron.apply(direction) }

pub fn noisy_readings(edit rng: Rng, directions: [Vec3<F64>], noise_level: F64) -> List<Vec3<F64>> {
  directions.map(d => sensed(d + noise(edit rng) * noise_level))
}

pub fn any_limits(edit rng: Rng) -> FitLimits {
  FitLimits {
    max_scatter: pick(edit rng, [0.03, 0.1, 0.15, 0.4, 1.0, F64.infinity()]),
    max_stretch: pick(edit rng, [2.0, 1000.0, F64.infinity()]),
  }
}

pub fn calibration_of(readings: [Vec3<F64>], limits: FitLimits = FitLimits {}) -> Calibration {
  calibrate(Columns.of(readings).axes(), limits)
}

pub fn calibrate_from(edit rng: Rng, directions: [Vec3<F64>], noise_level: F64) -> Calibration {
  calibration_of(noisy_readings(edit rng, directions, noise_level))
}

pub fn worst_error(edit rng: Rng, calibration: Calibration) -> F64 {
  errors = anywhere(edit rng, 100).map(d => (calibration.correct(sensed(d)) - d).length())
  errors.max() else panic("no errors")
}

// The most degrees by which two calibrations' level headings differ, where the dip is 65°.
pub fn worst_turn(one: Calibration, other: Calibration) -> F64 {
  turns = level_turns(120).map(d => {
    (a, b) = (one.correct(sensed(d)), other.correct(sensed(d)))
    (a.x * b.y - a.y * b.x).atan2(a.x * b.x + a.y * b.y).to_degrees().abs()
  })

  turns.max() else panic("no turns")
}
