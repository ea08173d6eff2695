// The vector loop that scales speeds and turns headings after they've been measured.

import parallel
import cpu/simd512
import ./angles
import ./settings { Positive }

pub type Turn = F64 where -180.0 <= it <= 180.0

// What speeds are multiplied by, and the degrees by which headings are turned clockwise.
pub data Correction { factor: Positive, turn: Turn }

pub fn apply_all(
  corrections: [Correction],
  top_speed: F64,
  edit heading: [F32],
  edit speed: [F32],
) {
  require speed.size == heading.size
  claim every i in 0..heading.size {
    measured = ((old heading)[i], (old speed)[i])
    identical((heading[i], speed[i]), after_all(measured, corrections, top_speed))
  }

  for change in corrections { change.apply(top_speed, edit heading, edit speed) }
}

// Fewer samples than this are done sooner on one core than they can be shared out.
const min_shared_samples = 1 << 15
const part_size = 4096

pub fn Correction.apply(self, top_speed: F64, edit heading: [F32], edit speed: [F32]) {
  require speed.size == heading.size
  claim every i in 0..heading.size { identical(heading[i], @turned((old heading)[i])) }
  claim every i in 0..speed.size { identical(speed[i], @scaled((old speed)[i], top_speed)) }

  if heading.size < min_shared_samples {
    @apply_to_part(top_speed, edit heading, edit speed)
    return
  }

  parallel.each_index(heading.size.ceil_div(part_size), part => {
    @apply_to_part(
      top_speed,
      edit heading.chunk_up_to(part, part_size),
      edit speed.chunk_up_to(part, part_size),
    )
  })
}

simd fn Correction.apply_to_part(self, top_speed: F64, edit heading: [F32], edit speed: [F32]) {
  claim every i in 0..heading.size { identical(heading[i], @turned((old heading)[i])) }
  claim every i in 0..speed.size { identical(speed[i], @scaled((old speed)[i], top_speed)) }

  simd512.enable()
  for i in 0..heading.size { heading[i] = @turned(heading[i]) }
  for i in 0..speed.size { speed[i] = @scaled(speed[i], top_speed) }
}

pub inline fn Correction.turned(self, heading: F32) -> F32 {
  sum = heading + F32(@turn)
  angles.wrap_to_360(if sum >= 360.0 { sum - 360.0 } else { sum })
}

// The least and the greatest speeds that an F32 can hold for a moving animal. One that was rounded
// to 0 would be a rest, and that would change the slips.
const slowest = F64(F32.from_bits(1))
const fastest = F64(F32.max_value())

// This multiplies F64s, since a factor needn't fit in an F32.
pub inline fn Correction.scaled(self, speed: F32, top_speed: F64) -> F32 {
  product = F64(speed) * @factor
  limit = min(top_speed, fastest)
  capped = if product < limit { product } else { limit }
  if speed > 0.0 {
    F32(if capped > slowest { capped } else { slowest })
  } else {
    speed
  }
}

// What a measured heading and speed become, after each of these corrections in turn.
pub spec fn after_all(motion: (F32, F32), corrections: [Correction], top_speed: F64) -> (F32, F32) {
  claim if motion.0.is_nan() { result.0.is_nan() }
  claim if 0.0 <= motion.0 < 360.0 { 0.0 <= result.0 < 360.0 }

  last = corrections.last() else return motion
  (heading, speed) = after_all(motion, corrections[..corrections.size - 1], top_speed)
  (last.turned(heading), last.scaled(speed, top_speed))
}
