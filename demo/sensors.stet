// The parts of a simulated collar, which the demo and the tests share.

import collar { Axes, Fix }
import random { Rng }
import vectors { Vec2, Vec3, vec3 }

pub data Sensor { x: List<F32> = [], y: List<F32> = [], z: List<F32> = [] }

pub fn Sensor.axes(self) -> Axes { Axes { x: @x, y: @y, z: @z } }

pub fn Sensor.record(edit self, reading: Vec3<F64>) {
  @x.push(F32(reading.x))
  @y.push(F32(reading.y))
  @z.push(F32(reading.z))
}

pub fn noise(edit rng: Rng) -> Vec3<F64> { vec3(rng.normal(), rng.normal(), rng.normal()) }

// In microtesla. The collar's battery shifts and stretches the Earth's field.
pub fn compass_reading(edit rng: Rng, field: Vec3<F64>) -> Vec3<F64> {
  field.times(vec3(54.0, 45.0, 49.0)) + vec3(31.0, -12.0, 70.0) + noise(edit rng) * 0.3
}

// The fix that's logged for a place, in whole meters.
pub fn fix_near(sample: Int, place: Vec2<F64>) -> Fix {
  Fix { sample, east: whole(place.x), north: whole(place.y) }
}

fn whole(meters: F64) -> i32 {
  i32(meters.round().to_int() else panic("the animal is nowhere"))
}
