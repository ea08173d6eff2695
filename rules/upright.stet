// What can't be evidence of a slip.

// The animal moves with a roll that's beyond the limit. It may be any way up at rest, or while its
// neck is steep.
pub spec fn leans(tilt: (F32, F32), speed: F32, max_pitch: F32, max_roll: F32) -> Bool {
  (pitch, roll) = tilt
  speed > 0.0 and pitch.abs() <= max_pitch and roll.abs() > max_roll
}

// A little under `max_roll`, to allow for rounding: 29.98° for 30°.
pub spec fn safe_roll(max_roll: F64) -> F32 {
  cosine = max_roll.to_radians().cos() + 0.0001
  if cosine < 1.0 { F32(cosine.acos().to_degrees()) } else { -1.0 }
}
