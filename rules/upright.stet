// What can't be evidence of a slip.

// Whenever the animal moves, its roll is within the limit. It may lie any way at rest.
pub spec fn moves_upright(roll: [F32], speed: [F32], limit: F32) -> Bool {
  roll.size == speed.size
    and every i in 0..roll.size { not (speed[i] > 0.0 and roll[i].abs() > limit) }
}

// A little under `max_roll`, to allow for rounding: 29.98° for 30°.
pub spec fn safe_roll(max_roll: F64) -> F32 {
  cosine = max_roll.to_radians().cos() + 0.0001
  if cosine < 1.0 { F32(cosine.acos().to_degrees()) } else { -1.0 }
}
