// The vector loops that join steps into a path. Step i leads from sample i to the next one.

import math
import vectors { Vec2, vec2 }
import cpu/simd512
import ./angles
import ./rules/pace as pace_rules

// The headings and speeds of some samples, and the map units that a step covers at 1 m/s.
pub data Steps { heading: [F32], speed: [F32], scale: F64 } where speed.size == heading.size

pub fn Steps.between(self, from: Size, to: Size) -> Steps {
  require from <= to <= @heading.size
  claim result.heading.size == to - from

  Steps { heading: @heading[from..to], speed: @speed[from..to], scale: @scale }
}

// Where some steps lead, and how far the animal walked on the way, in map units.
pub data Travel { offset: Vec2<F64>, distance: F64 }

// What's added to each step: one part in proportion to the distance walked, and one that's fixed.
pub data Drift { per_distance: Vec2<F64>, per_step: Vec2<F64> }

pub const no_drift = Drift { per_distance: vec2(0.0, 0.0), per_step: vec2(0.0, 0.0) }

// The loops work a block at a time, so that their scratch space stays in the first-level cache.
const block_size = 256

// This many F32s or i32s fill a cache line.
const row_size = 16

// Whether this is a whole block in which the animal covers no ground. An infinite scale makes even
// a rest's distance NaN.
inline fn is_rest(block: Steps) -> Bool {
  if block.speed.size != block_size or block.speed[0] > 0.0 { return false }
  var moving: u32 = 0
  for i in 0..block_size { moving |= u32(block.speed[i] > 0.0) }
  moving == 0 and block.scale.is_finite()
}

// The direction and the speed of each step in a block, with zeros for what isn't known. Without a
// heading the animal still covers ground, but the step can't say which way.
type Strides {
  east: [F32; block_size] = [0.0; block_size],
  north: [F32; block_size] = [0.0; block_size],
  speed: [F32; block_size] = [0.0; block_size],
}

// This has a loop of its own, since one that also had F64s would get half as many lanes.
inline fn Strides.load(edit self, block: Steps) {
  require block.heading.size <= block_size

  for i, heading in block.heading {
    (sin, cos) = angles.sin_cos(heading)
    @east[i] = if heading.is_nan() { 0.0 } else { sin }
    @north[i] = if heading.is_nan() { 0.0 } else { cos }
    @speed[i] = if block.speed[i].is_nan() { 0.0 } else { block.speed[i] }
  }
}

// Steps are summed as F64s, since an F32 sum would lose whole map units within hours.
inline fn Strides.travel(self, i: Size, scale: F64) -> Travel {
  require i < block_size

  distance = F64(@speed[i]) * scale
  Travel { offset: vec2(F64(@east[i]) * distance, F64(@north[i]) * distance), distance }
}

pub simd fn total(steps: Steps) -> Travel {
  simd512.enable()

  // Each position in a block has its own sums, so that no addition waits for the one before.
  var east = [0.0; block_size], north = [0.0; block_size], distance = [0.0; block_size]
  var strides = Strides {}
  for at in 0..steps.heading.size by block_size {
    block = steps.between(at, min(at + block_size, steps.heading.size))
    if is_rest(block) { continue }
    strides.load(block)
    for i in 0..block.heading.size {
      step = strides.travel(i, steps.scale)
      east[i] += step.offset.x
      north[i] += step.offset.y
      distance[i] += step.distance
    }
  }

  Travel { offset: vec2(math.sum(east), math.sum(north)), distance: math.sum(distance) }
}

// What some steps leave unknown: the distance that had no heading, and how many had no speed.
pub data Gaps { distance: F64, samples: Int }

// This adds in the order that `total` does, so that its distance is never the greater.
pub simd fn gaps_in(steps: Steps) -> Gaps {
  simd512.enable()
  var distance = [0.0; block_size], samples = 0
  for at in 0..steps.heading.size by block_size {
    block = steps.between(at, min(at + block_size, steps.heading.size))
    samples += block.speed.count(speed => speed.is_nan())
    if is_rest(block) { continue }
    for i, speed in block.speed {
      is_blind = block.heading[i].is_nan() & (not speed.is_nan())
      distance[i] += F64(if is_blind { speed } else { 0.0 }) * steps.scale
    }
  }

  Gaps { distance: math.sum(distance), samples }
}

// The path went beyond what an i32 can hold.
pub data OffMap {}

// Writes the position at which each step begins. Positions are only rounded as they're written, so
// steps that are much shorter than a map unit still add up.
pub simd fn walk(
  steps: Steps,
  start: Vec2<F64>,
  drift: Drift,
  edit east: [i32],
  edit north: [i32],
) {
  require east.size == steps.heading.size, north.size == east.size

  simd512.enable()
  var x = [0.0; block_size], y = [0.0; block_size], offset = vec2(0.0, 0.0)
  var strides = Strides {}
  at_rest = drift.at(0.0)
  for at in 0..east.size by block_size {
    end = min(at + block_size, east.size)
    block = steps.between(at, end)

    // The steps that follow these in memory are usually the next to be totalled.
    next_section = at + east.size
    if is_rest(block)
        and even_pace(offset.x, at_rest.x) is some(eastward)
        and even_pace(offset.y, at_rest.y) is some(northward) {
      for row in 0..block_size by row_size { steps.speed.prefetch(next_section + row) }
      store_rounded(
        start.x,
        edit east[at..at + block_size],
        i => counting[i].mul_add(eastward, offset.x),
      )
      store_rounded(
        start.y,
        edit north[at..at + block_size],
        i => counting[i].mul_add(northward, offset.y),
      )
      offset += vec2(eastward, northward) * F64(block_size)
      continue
    }

    strides.load(block)
    for i in 0..end - at {
      step = strides.travel(i, steps.scale)
      correction = drift.at(step.distance)
      (x[i], y[i]) = (step.offset.x + correction.x, step.offset.y + correction.y)
    }

    // This running sum is the only part that has to go a sample at a time, so it has time to spare
    // for prefetches. In the last block it may add some leftovers, which nothing reads.
    for row in 0..end - at by row_size {
      east.prefetch(at + row)
      north.prefetch(at + row)
      steps.heading.prefetch(next_section + row)
      steps.speed.prefetch(next_section + row)
      for lane in 0..row_size {
        i = row + lane
        step = vec2(x[i], y[i])
        (x[i], y[i]) = (offset.x, offset.y)
        offset += step
      }
    }

    store_rounded(start.x, edit east[at..end], i => x[i])
    store_rounded(start.y, edit north[at..end], i => y[i])
  }
}

// Whether no step between these positions is too long for `is_short`.
pub simd fn are_short(steps: Steps, slack: F64, east: [i32], north: [i32]) -> Bool {
  require east.size == steps.speed.size, north.size == east.size
  claim if result { are_short_up_to(east.size - 1, steps, slack, east, north) }

  simd512.enable()

  // Most maps' units are far longer than a step, and then there's no need for floats.
  var gaps: u32 = 0
  for i in 0..east.size - 1 {
    invariant if gaps <= 1 { are_short_up_to(i, steps, slack, east, north) }

    gaps |= gap(east[i], east[i + 1]) | gap(north[i], north[i + 1])
  }

  if gaps <= 1 { return true }

  var long: u32 = 0
  for i in 0..east.size - 1 {
    invariant if long == 0 { are_short_up_to(i, steps, slack, east, north) }

    (eastward, northward) = (F64(east[i + 1]) - F64(east[i]), F64(north[i + 1]) - F64(north[i]))
    long |= u32(not is_short(eastward, northward, steps.speed[i], steps.scale, slack))
  }

  long == 0
}

pub spec fn are_short_up_to(end: Int, steps: Steps, slack: F64, east: [i32], north: [i32]) -> Bool {
  (speed, scale) = (steps.speed, steps.scale)
  east.size == speed.size and north.size == speed.size and every i in 0..min(end, speed.size - 1) {
    pace_rules.is_short(east[i], north[i], east[i + 1], north[i + 1], speed[i], scale, slack)
  }
}

inline fn gap(a: i32, b: i32) -> u32 {
  claim result == max(a - b, b - a)

  u32.wrap(max(a, b)) -% u32.wrap(min(a, b))
}

// A step goes its own distance, and its share of the drift may be as much again. The sines' errors
// can add a little to both.
pub inline fn is_short(eastward: F64, northward: F64, speed: F32, scale: F64, slack: F64) -> Bool {
  limit = 2.001 * (F64(if speed.is_nan() { 0.0 } else { speed }) * scale) + slack
  (eastward.abs() <= limit) & (northward.abs() <= limit)
}

inline fn Drift.at(self, distance: F64) -> Vec2<F64> {
  vec2(
    distance.mul_add(@per_distance.x, @per_step.x),
    distance.mul_add(@per_distance.y, @per_step.y),
  )
}

const counting: [F64; block_size] = count_up()

fn count_up() -> [F64; block_size] {
  var numbers = [0.0; block_size]
  for i in 0..block_size { numbers[i] = F64(i) }
  numbers
}

// Returns how much each of a block's additions of `step` really adds to `sum`, if that's sure to be
// the same every time. Floats with one sign and exponent are evenly spaced, so among them each
// addition rounds alike. The exception is a tie, which rounds to even, and that can only make the
// first addition differ from the second.
inline fn even_pace(sum: F64, step: F64) -> F64? {
  next = sum + step
  pace = next - sum
  beyond = sum + pace * F64(block_size + 1)
  is_evenly_spaced = sum.bits() >> 52 == beyond.bits() >> 52
  if is_evenly_spaced and (next + step) - next == pace { pace } else { none }
}

// F64s near this are 1 apart, so adding it rounds a position to a whole number, with halves going
// to even. If that fits an i32, it's then in the sum's low 32 bits, counted from i32's least value,
// and the high 32 bits are still this number's.
const rounder = 6_755_399_441_055_744.0 + 2_147_483_648.0

inline fn store_rounded(origin: F64, edit out: [i32], offset_of: fn(Size) -> F64) {
  // A loop that could stop at a misfit wouldn't be vectorized, so this one only notes it.
  var changed: u64 = 0
  for i in 0..out.size {
    bits = ((origin + offset_of(i)) + rounder).bits()
    out[i] = i32.wrap(bits) ^ i32.min_value()
    changed |= bits ^ rounder.bits()
  }

  if changed >> 32 != 0 { fail OffMap {} }
}
