// The plain version of a sample's posture: F64, the library's trigonometry and the textbook's
// tilt-compensated compass. It shares no code or constants with the vector loop.

import vectors { Vec3, vec3 }
import ./settings { Settings }
import ./world { Sample, turn }

pub data Plain {
  pitch: F64? = none,
  roll: F64? = none,
  heading: F64? = none,
  speed: F64? = none,

  // Whether the sample is so near some limit that rounding may put it on either side.
  is_borderline: Bool = false,
}

pub fn plain_posture(sample: Sample, settings: Settings) -> Plain {
  var plain = Plain {}
  (gait, site) = (settings.gait, settings.site)
  effort = sample.movement.length()
  if F32(effort * effort).is_finite() {
    speed = min(gait.base_speed + gait.speed_per_g * effort, gait.top_speed)
    plain.speed = if plain.at_least(effort, gait.min_effort) { speed } else { 0.0 }
  }

  gravity = unmounted(sample.gravity, settings)
  if not (plain.at_least(gravity.length(), 0.25) and plain.at_least(4.0, gravity.length())) {
    return plain
  }

  pitch = gravity.x.atan2(gravity.y.hypot(gravity.z)).to_degrees()
  roll = gravity.y.atan2(gravity.z).to_degrees()
  plain.pitch = pitch
  if plain.at_least(pitch.to_radians().cos(), 0.01) { plain.roll = roll }

  field = unmounted(
    settings.calibration.matrix.apply(sample.field - settings.calibration.offset),
    settings,
  )
  level = undo(field, 0.0, pitch, roll)
  dip = (-level.z).atan2(level.x.hypot(level.y))
  if not plain.at_least(site.strength_tolerance, (level.length() - 1.0).abs()) { return plain }
  if site.dip is some(expected) {
    if not plain.at_least(site.dip_tolerance / 100.0, (dip.to_degrees() - expected).abs() / 100.0) {
      return plain
    }
  }

  if plain.at_least(pitch.to_radians().cos() * dip.cos(), 0.01) {
    plain.heading = (level.y.atan2(level.x).to_degrees() + site.declination).floor_mod(360.0)
  }

  plain
}

fn Plain.at_least(edit self, value: F64, limit: F64) -> Bool {
  if value.is_near(limit, 1e-4) { @is_borderline = true }
  value >= limit
}

fn unmounted(vector: Vec3<F64>, settings: Settings) -> Vec3<F64> {
  undo(vector, settings.mounting.yaw, settings.mounting.pitch, settings.mounting.roll)
}

fn undo(vector: Vec3<F64>, yaw: F64, pitch: F64, roll: F64) -> Vec3<F64> {
  (y, rolled_z) = turn(vector.y, vector.z, roll)
  (x, z) = turn(vector.x, rolled_z, pitch)
  (left, forward) = turn(y, x, yaw)
  vec3(forward, left, z)
}
