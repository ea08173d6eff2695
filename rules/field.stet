// When a sample has a heading, in terms of the caller's own settings and readings. This rounds as
// the vector loop does, since a proof about floats needs the same operations in the same order.

import vectors { Vec3, vec3 }
import extra/space { Mat3, Quat }
import ../readings { Axes, Readings }
import ../settings { Settings }

// An implausible field gives no heading, and a plausible one gives a bearing wherever there is one.
pub spec fn suits(heading: F32, settings: Settings, readings: Readings, sample: Int) -> Bool {
  opaque
  if not is_plausible(settings, readings, sample) { return heading.is_nan() }
  (up, field) = (up_at(settings, readings, sample), field_at(settings, readings, sample))
  0.0 <= heading < 360.0 or (heading.is_nan() and not has_bearing(up, field))
}

// The calibrated field has the Earth's strength, and its downward part fits the site's dip. Without
// gravity there's no telling which way is down.
pub spec fn is_plausible(settings: Settings, readings: Readings, sample: Int) -> Bool {
  opaque
  (site, field) = (settings.site, field_at(settings, readings, sample))
  (least_dip, most_dip) = match site.dip {
    some(dip) => (dip - site.dip_tolerance, dip + site.dip_tolerance)
    none => (-90.0, 90.0)
  }

  downward = -field.dot(up_at(settings, readings, sample))
  (field.length() - 1.0).abs() <= F32(site.strength_tolerance)
    and sine(least_dip) * field.length() <= downward <= sine(most_dip) * field.length()
}

// cos(pitch) × cos(dip) is at least 0.01, so neither the animal nor the field is too near vertical.
pub spec fn has_bearing(up: Vec3<F32>, field: Vec3<F32>) -> Bool {
  opaque
  (east, north) = (field.cross(up).x, up.cross(field.cross(up)).x)
  square = east * east + north * north
  0.0 < square < F32.infinity() and square >= F32(0.01) * F32(0.01) * field.length_squared()
}

// The calibrated field, in the animal's axes.
pub spec fn field_at(settings: Settings, readings: Readings, sample: Int) -> Vec3<F32> {
  offset = settings.calibration.offset
  rest_of_offset = offset - offset.to_f32().to_f64()
  centered = reading(readings.field, sample) - offset.to_f32() - rest_of_offset.to_f32()
  unmounting(settings).times(settings.calibration.matrix).to_f32().apply(centered)
}

// A unit vector in the animal's axes, or NaNs if gravity isn't from 0.25 to 4 g.
pub spec fn up_at(settings: Settings, readings: Readings, sample: Int) -> Vec3<F32> {
  gravity = reading(readings.gravity, sample)
  scale = if 0.25 <= gravity.length() <= 4.0 { 1.0 / gravity.length() } else { F32.nan() }
  unmounting(settings).to_f32().apply(gravity).scale(scale)
}

spec fn unmounting(settings: Settings) -> Mat3<F64> {
  (yaw, pitch, roll) = (settings.mounting.yaw, settings.mounting.pitch, settings.mounting.roll)
  Mat3.from_quat(Quat.from_euler(:zyx, -yaw.to_radians(), -pitch.to_radians(), roll.to_radians()))
}

spec fn sine(dip: F64) -> F32 { F32(dip.clamp(-90.0, 90.0).to_radians().sin()) }

pub spec fn reading(axes: Axes, sample: Int) -> Vec3<F32> {
  if not (0 <= sample < axes.x.size) { return vec3(F32.nan(), F32.nan(), F32.nan()) }
  vec3(axes.x[sample], axes.y[sample], axes.z[sample])
}
