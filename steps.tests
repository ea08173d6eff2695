import random { Rng }
import ./draws { pick }
import ./stepwise

fn walked(steps: Steps, start: Vec2<F64>, drift: Drift = no_drift) -> List<(i32, i32)> {
  var east = List.filled(steps.heading.size, i32(0)), north = List.filled(east.size, i32(0))
  walk(steps, start, drift, edit east, edit north)
  List.filled_by(east.size, i => (east[i], north[i]))
}

test "steps follow the compass, and one with no heading or speed goes nowhere" {
  nan = F32.nan()
  heading: List<F32> = [0.0, 90.0, nan, 180.0, 180.0, 270.0]
  speed: List<F32> = [1.0, 2.0, 3.0, nan, 4.0, 5.0]
  steps = Steps { heading, speed, scale: 10.0 }
  expect walked(steps, vec2(5.0, 0.0)) == [(5, 0), (5, 10), (25, 10), (25, 10), (25, 10), (25, -30)]
  travel = total(steps)
  expect (travel.offset - vec2(-30.0, -30.0)).length() < 1e-4 and travel.distance == 150.0
}

test "drift is added for the distance, even with no heading, and for each step" {
  heading = [F32.nan(); 3]
  speed: List<F32> = [0.0, 8.0, 0.0]
  drift = Drift { per_distance: vec2(0.5, 0.0), per_step: vec2(0.0, -1.0) }
  expect walked(Steps { heading, speed, scale: 1.0 }, vec2(0.0, 0.0), drift)
    == [(0, 0), (0, -1), (4, -2)]
}

test "tiny steps add up, across blocks and far from the origin" {
  count = each(0, 1, 255, 256, 257, 5000)
  (heading, speed) = (List.filled(count, F32(90.0)), List.filled(count, F32(1.0)))
  steps = Steps { heading, speed, scale: 1.0 / 7.0 }
  expect total(steps).offset.x.is_near(F64(count) / 7.0, 0.001)
  for i, (east, north) in walked(steps, vec2(2e9, -2e9)) {
    expect east == 2_000_000_000 + (i + 3) / 7 and north == -2_000_000_000
  }
}

test "a walk may reach the edge of the map, but not cross it" {
  (top, bottom) = (F64(i32.max_value()), F64(i32.min_value()))
  (heading, start) = each(
    (F32(0.0), vec2(0.0, top - 1.0)),
    (F32(90.0), vec2(top - 1.0, 0.0)),
    (F32(180.0), vec2(0.0, bottom + 1.0)),
    (F32(270.0), vec2(bottom + 1.0, 0.0)),
  )

  (headings, speed) = ([heading; 3], [F32(1.0); 3])
  steps = Steps { heading: headings, speed, scale: 1.0 }
  expect walked(steps.between(0, 2), start) succeeds
  expect walked(steps, start) fails OffMap {}
  expect walked(Steps { ..steps, scale: F64.infinity() }, vec2(0.0, 0.0)) fails OffMap {}
}

// Some of these are round fractions, so that positions land on halves and sums on ties.
fn any_amount(edit rng: Rng) -> F64 {
  match rng.below(5) {
    0 => 0.0
    1 => F64(rng.between(-9, 9)) / F64(rng.between(1, 600))
    2 => F64(rng.between(-3, 3)).ldexp(-rng.below(60))
    3 => rng.normal() * 1e-17
    else => rng.normal()
  }
}

fn any_vector(edit rng: Rng) -> Vec2<F64> { vec2(any_amount(edit rng), any_amount(edit rng)) }

test "totals and positions are exactly those of going a sample at a time" (seed: u64) {
  var rng = random.new(seed), heading = List<F32>(), speed = List<F32>()
  for _ in 0..rng.below(5) {
    moving = pick(edit rng, [0.0, 0.0, 0.002, 0.9])
    for _ in 0..rng.below(1500) {
      heading.push(if rng.chance(0.1) { F32.nan() } else { F32(90 * rng.below(4) + rng.below(2)) })
      still = if rng.chance(0.1) { F32.nan() } else { 0.0 }
      speed.push(if rng.chance(moving) { F32(rng.below(8)) / 3.0 } else { still })
    }
  }

  steps = Steps { heading, speed, scale: if rng.chance(0.5) { 1.0 } else { rng.float() } }
  drift = Drift { per_distance: any_vector(edit rng), per_step: any_vector(edit rng) }
  start = vec2(if rng.chance(0.3) { F64(i32.max_value() - 100) } else { 0.5 }, -512_000.0)
  expect total(steps) == stepwise.total(steps)
  match stepwise.walk(steps, start, drift) {
    some(expected) => expect walked(steps, start, drift) == expected
    none => expect walked(steps, start, drift) fails OffMap {}
  }
}

fn check_pace(sum: F64, step: F64) {
  pace = even_pace(sum, step) else return
  var running = sum
  for i in 1..=block_size {
    running += step
    expect running == F64(i).mul_add(pace, sum)
  }
}

test "an even pace is exactly what the additions give" (gaps: u16, quarters: i8, exponent: i8) {
  // The sums are near each end of the floats that share an exponent, and the steps are near the
  // gap between those.
  gap = F64.epsilon()
  near = each(F64(gaps % 4), F64(gaps % 9000)) * gap
  sum = each(1.0 + near, 2.0 - near, -1.0 - near, -2.0 + near)
  check_pace(sum.ldexp(exponent), (F64(quarters) * gap / 4.0).ldexp(exponent))
}

expect even_pace(0.0, 0.0) == 0.0 and even_pace(1000.0, 1e-17) == 0.0
expect even_pace(600.0, 0.25) == 0.25 and even_pace(1000.0, 0.25) is none
expect even_pace(0.0, F64.nan()) is none and even_pace(F64.infinity(), 1.0) is none

test "a rest can't hide a scale that's infinite" {
  steps = Steps {
    heading: [F32(0); block_size],
    speed: [F32(0); block_size],
    scale: F64.infinity(),
  }

  expect total(steps).distance.is_nan()
  expect walked(steps, vec2(0.0, 0.0)) fails OffMap {}
}

test "any position is rounded half to even, or refused" (value: F64) {
  edge = 2_147_483_648.0
  position = each(value, 0.5, 1.5, -0.5, -1.5, edge - 0.5, edge - 0.51, -edge - 0.5, -edge - 0.51)
  steps = Steps { heading: [F32(0)], speed: [F32(0)], scale: 1.0 }
  start = vec2(position * each(1.0, -6e6, F64.infinity()), 0.0)
  match stepwise.walk(steps, start, no_drift) {
    some(expected) => expect walked(steps, start) == expected
    none => expect walked(steps, start) fails OffMap {}
  }
}
