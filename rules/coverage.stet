// When compass readings are good enough for a calibration. Like the other modules in this folder,
// this one is only for claims, and mustn't call the code that it judges or use its constants.

import math { pi }
import vectors { Vec3, vec3 }
import ../calibration { Calibration, FitLimits }
import ../readings { Axes }

pub spec fn points(field: Axes) -> [Vec3<F64>] {
  range_list(0, field.x.size).map(i => vec3(F64(field.x[i]), F64(field.y[i]), F64(field.z[i])))
}

// The readings lie close to the unit sphere once they're calibrated, and are all around it.
pub spec fn is_supported(
  calibration: Calibration,
  readings: [Vec3<F64>],
  limits: FitLimits,
) -> Bool {
  fields = calibrated(readings, calibration)
  scatter(counted(fields)) <= scatter_limit(limits) and surrounds(fields, scatter_limit(limits))
}

// A limit of over 0.1 counts as 0.1.
pub spec fn scatter_limit(limits: FitLimits) -> F64 {
  if limits.max_scatter > 0.1 { 0.1 } else { limits.max_scatter }
}

pub spec fn calibrated(readings: [Vec3<F64>], calibration: Calibration) -> [Vec3<F64>] {
  readings.map(reading => calibration.matrix.apply(reading - calibration.offset))
}

pub spec fn is_spike(field: Vec3<F64>) -> Bool { (field.length() - 1.0).abs() > 0.5 }

// Spikes are left out of the scatter if no more than 1 reading in 200 is one.
pub spec fn counted(fields: [Vec3<F64>]) -> [Vec3<F64>] {
  if 200 * fields.count(field => is_spike(field)) > fields.size { return fields }
  fields.filter(field => not is_spike(field))
}

pub spec fn scatter(fields: [Vec3<F64>]) -> F64 {
  (squared_misses(fields) / F64(fields.size)).sqrt()
}

pub spec fn squared_misses(fields: [Vec3<F64>]) -> F64 {
  last = fields.last() else return 0.0
  squared_misses(fields[..fields.size - 1]) + (last.length() - 1.0).powi(2)
}

// Every spike is off the sphere, whatever the limit on scatter.
pub spec fn is_on_sphere(field: Vec3<F64>, max_scatter: F64) -> Bool {
  (field.length() - 1.0).abs() <= 1.5 * max_scatter and not is_spike(field)
}

// Each direction has a field on the sphere within 38° of it.
pub spec fn surrounds(fields: [Vec3<F64>], max_scatter: F64) -> Bool {
  opaque
  every target in spiral { is_reached(target, fields, max_scatter) }
}

pub spec fn is_reached(target: Vec3<F64>, fields: [Vec3<F64>], max_scatter: F64) -> Bool {
  opaque
  any field in fields { is_near(field, target) and is_on_sphere(field, max_scatter) }
}

pub spec fn covers_sphere(fields: [Vec3<F64>], max_scatter: F64) -> Bool {
  opaque
  every target in spiral { is_covered(target, fields, max_scatter) }
}

// Over half of the fields within 38° of the target are on the sphere.
pub spec fn is_covered(target: Vec3<F64>, fields: [Vec3<F64>], max_scatter: F64) -> Bool {
  opaque
  near = fields_near(target, fields)
  2 * near.count(field => is_on_sphere(field, max_scatter)) > near.size
}

pub spec fn fields_near(target: Vec3<F64>, fields: [Vec3<F64>]) -> [Vec3<F64>] {
  fields.filter(field => is_near(field, target))
}

spec fn is_near(field: Vec3<F64>, target: Vec3<F64>) -> Bool {
  field.normalize_or_zero().dot(target) >= cosine_of_38
}

const cosine_of_38 = 38.0.to_radians().cos()

// 2,000 unit vectors, of which one is within 4° of any direction. The tests check both of those.
pub const spiral: List<Vec3<F64>> = List.filled_by(2000, n => {
  z = 1.0 - F64(2 * n + 1) / 2000.0
  (radius, angle) = ((1.0 - z * z).sqrt(), F64(n) * (pi * (3.0 - 5.0.sqrt())))
  vec3(radius * angle.cos(), radius * angle.sin(), z)
})
