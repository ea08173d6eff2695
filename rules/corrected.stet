// What a correction does to one sample.

// A missing heading stays missing. Any other stays in range, and is turned to within 0.0001°.
pub spec fn is_turned(after: F32, before: F32, turn: F64) -> Bool {
  if before.is_nan() { return after.is_nan() }
  error = F64(after) - F64(before) - turn
  if 0.0 <= before < 360.0 {
    0.0 <= after < 360.0
      and (error.abs() <= 1e-4 or (error - 360.0).abs() <= 1e-4 or (error + 360.0).abs() <= 1e-4)
  } else {
    true
  }
}

// A rest or a missing speed stays as it is, and an animal that moves never comes to rest. Its speed
// is multiplied, up to the top speed, wherever that's in the range of an F32.
pub spec fn is_scaled(after: F32, before: F32, factor: F64, top_speed: F64) -> Bool {
  if not (before > 0.0) { return identical(after, before) }
  speed = min(F64(before) * factor, top_speed)
  0.0 < after < F32.infinity() and if 1e-38 <= speed <= 1e38 { after == F32(speed) }
}
