// What can't be evidence of a slip.

// The animal moves with a roll that's beyond the limit. It may lie any way at rest.
pub spec fn leans(roll: F32, speed: F32, limit: F32) -> Bool { speed > 0.0 and roll.abs() > limit }

// A little under `max_roll`, to allow for rounding: 29.98° for 30°.
pub spec fn safe_roll(max_roll: F64) -> F32 {
  cosine = max_roll.to_radians().cos() + 0.0001
  if cosine < 1.0 { F32(cosine.acos().to_degrees()) } else { -1.0 }
}
