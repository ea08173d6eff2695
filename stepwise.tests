// The path's arithmetic, in order, a sample at a time and on one core. A sum of floats depends on
// its order, and a last bit can tip a position's rounding, so the fast code has to match this
// exactly.

import math
import vectors { Vec2, vec2 }
import ./angles
import ./steps { Drift, Steps, Travel }

fn step_at(steps: Steps, i: Int) -> Travel {
  (heading, speed) = (steps.heading[i], steps.speed[i])
  distance = (if speed.is_nan() { 0.0 } else { F64(speed) }) * steps.scale
  (sin, cos) = if heading.is_nan() { (F32(0), F32(0)) } else { angles.sin_cos(heading) }
  Travel { offset: vec2(F64(sin), F64(cos)) * distance, distance }
}

pub fn total(steps: Steps) -> Travel {
  var east = [0.0; 256], north = [0.0; 256], distance = [0.0; 256]
  for i in 0..steps.heading.size {
    step = step_at(steps, i)
    east[i % 256] += step.offset.x
    north[i % 256] += step.offset.y
    distance[i % 256] += step.distance
  }

  Travel { offset: vec2(math.sum(east), math.sum(north)), distance: math.sum(distance) }
}

// Returns none if the walk leaves the map.
pub fn walk(steps: Steps, start: Vec2<F64>, drift: Drift) -> List<(i32, i32)>? {
  var positions = List<(i32, i32)>(), x = 0.0, y = 0.0
  for i in 0..steps.heading.size {
    positions.push((try whole(start.x + x), try whole(start.y + y)))
    step = step_at(steps, i)
    x += step.offset.x + step.distance.mul_add(drift.per_distance.x, drift.per_step.x)
    y += step.offset.y + step.distance.mul_add(drift.per_distance.y, drift.per_step.y)
  }

  positions
}

fn whole(position: F64) -> i32? { i32.of(try position.round_half_even().to_int()) }
