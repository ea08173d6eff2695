// The vector loops that join steps into a path. Step i leads from sample i to the next one.

import math
import vectors { Vec2, vec2 }
import cpu/simd512
import ./angles

// The headings and speeds of some samples, and the map units that a step covers at 1 m/s.
pub data Steps { heading: [F32], speed: [F32], scale: F64 } where speed.size == heading.size

pub fn Steps.between(self, from: Size, to: Size) -> Steps {
  require from <= to <= @heading.size

  Steps { heading: @heading[from..to], speed: @speed[from..to], scale: @scale }
}

// Where some steps lead, and how far the animal walked on the way, in map units.
pub data Travel { offset: Vec2<F64>, distance: F64 }

// What's added to each step: one part in proportion to the distance walked, and one that's fixed.
pub data Drift { per_distance: Vec2<F64>, per_step: Vec2<F64> }

pub const no_drift = Drift { per_distance: vec2(0.0, 0.0), per_step: vec2(0.0, 0.0) }

// The loops work a block at a time, so that their scratch space stays in the first-level cache.
const block_size = 256

// Steps are summed as F64s, since an F32 sum would lose whole map units within hours.
inline fn travel_of(heading: F32, speed: F32, scale: F64) -> Travel {
  (sin, cos) = angles.sin_cos(heading)
  distance = F64(if speed.is_nan() { 0.0 } else { speed }) * scale

  // Without a heading the animal still covers ground, but the step can't say which way.
  east = if heading.is_nan() { 0.0 } else { sin }
  north = if heading.is_nan() { 0.0 } else { cos }
  Travel { offset: vec2(F64(east) * distance, F64(north) * distance), distance }
}

pub simd fn total(steps: Steps) -> Travel {
  simd512.enable()

  // Each position in a block has its own sums, so that no addition waits for the one before.
  var east = [0.0; block_size], north = [0.0; block_size], distance = [0.0; block_size]
  for at in 0..steps.heading.size by block_size {
    block = steps.between(at, min(at + block_size, steps.heading.size))
    for i in 0..block.heading.size {
      step = travel_of(block.heading[i], block.speed[i], steps.scale)
      east[i] += step.offset.x
      north[i] += step.offset.y
      distance[i] += step.distance
    }
  }

  Travel { offset: vec2(math.sum(east), math.sum(north)), distance: math.sum(distance) }
}

// The path went beyond what an i32 can hold.
pub data OffMap {}

// Writes the position at which each step begins. Positions are only rounded as they're written, so
// steps that are much shorter than a map unit still add up.
pub simd fn walk(
  steps: Steps,
  start: Vec2<F64>,
  drift: Drift,
  edit east: [i32],
  edit north: [i32],
) {
  require east.size == steps.heading.size, north.size == east.size

  simd512.enable()
  var x = [0.0; block_size], y = [0.0; block_size], offset = vec2(0.0, 0.0)
  for at in 0..east.size by block_size {
    end = min(at + block_size, east.size)
    block = steps.between(at, end)
    for i in 0..end - at {
      step = travel_of(block.heading[i], block.speed[i], steps.scale)
      x[i] = step.offset.x + step.distance.mul_add(drift.per_distance.x, drift.per_step.x)
      y[i] = step.offset.y + step.distance.mul_add(drift.per_distance.y, drift.per_step.y)
    }

    // This running sum is the only part that has to go a sample at a time.
    for i in 0..end - at {
      step = vec2(x[i], y[i])
      (x[i], y[i]) = (offset.x, offset.y)
      offset += step
    }

    store_rounded(start.x, x[..end - at], edit east[at..end])
    store_rounded(start.y, y[..end - at], edit north[at..end])
  }
}

inline fn store_rounded(origin: F64, offsets: [F64], edit out: [i32]) {
  require out.size == offsets.size

  var misfits: u64 = 0
  for i, offset in offsets {
    whole = (origin + offset).round_half_even()

    // A loop that could stop at a misfit wouldn't be vectorized, so this one only notes it.
    out[i] = i32(whole.to_int_clamped(i32.min_value(), i32.max_value()))
    misfits |= u64(F64(out[i]) != whole)
  }

  if misfits != 0 { fail OffMap {} }
}
