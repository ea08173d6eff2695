// Works out what a collar would read, by turning the world's vectors one angle at a time.

import vectors { Vec3, vec3 }
import extra/space { Mat3 }
import ./calibration { Calibration }
import ./columns { Columns }
import ./fixes { Fix }
import ./mounting { Mounting }
import ./readings { Readings }
import ./settings { Settings, Site }
import ./track { Track }

pub data Sample { gravity: Vec3<F64>, movement: Vec3<F64>, field: Vec3<F64> }

// What's really happening. With the default Gait, an effort of 0.25 is 1 m/s.
pub data Truth {
  heading: F64 = 0.0,
  pitch: F64 = 0.0,
  roll: F64 = 0.0,
  effort: F64 = 0.25,
  strength: F64 = 1.0,
  dip: F64 = 60.0,
}

pub const usual = Settings {
  samples_per_second: 1.0,
  calibration: Calibration {
    offset: vec3(31.0, -12.0, 7.5),
    matrix: Mat3 { x: vec3(2.2, 0.1, 0.0), y: vec3(0.1, 1.9, -0.2), z: vec3(0.0, -0.2, 2.0) }
      / 100.0,
  },
  mounting: Mounting { yaw: 12.0, pitch: -20.0, roll: 35.0 },
  site: Site { declination: 8.0, dip: 60.0 },
}

pub fn sense(truth: Truth, settings: Settings = usual) -> Sample {
  dip = truth.dip.to_radians()
  field = vec3(dip.cos(), 0.0, -dip.sin()) * truth.strength
  from_unit = settings.calibration.matrix.inverse() else panic("a flat calibration")
  Sample {
    gravity: seen_by_collar(vec3(0.0, 0.0, 1.0), truth, settings),
    movement: vec3(0.0, truth.effort, 0.0),
    field: settings.calibration.offset + from_unit.apply(seen_by_collar(field, truth, settings)),
  }
}

// The world's axes are magnetic north, west and up.
fn seen_by_collar(vector: Vec3<F64>, truth: Truth, settings: Settings) -> Vec3<F64> {
  animal = seen_after(vector, truth.heading - settings.site.declination, truth.pitch, truth.roll)
  seen_after(animal, settings.mounting.yaw, settings.mounting.pitch, settings.mounting.roll)
}

// Returns a vector as it's seen by something that has turned right, then nose up, then rolled.
fn seen_after(vector: Vec3<F64>, yaw: F64, pitch: F64, roll: F64) -> Vec3<F64> {
  var v = vector
  (v.x, v.y) = turn(v.x, v.y, yaw)
  (v.z, v.x) = turn(v.z, v.x, pitch)
  (v.z, v.y) = turn(v.z, v.y, roll)
  v
}

pub fn turn(a: F64, b: F64, degrees: F64) -> (F64, F64) {
  (sin, cos) = (degrees.to_radians().sin(), degrees.to_radians().cos())
  (a * cos - b * sin, a * sin + b * cos)
}

pub fn add_samples(edit track: Track, samples: [Sample]) {
  gravity = Columns.of(samples.map(sample => sample.gravity))
  movement = Columns.of(samples.map(sample => sample.movement))
  field = Columns.of(samples.map(sample => sample.field))
  track.add(Readings { gravity: gravity.axes(), movement: movement.axes(), field: field.axes() })
}

pub fn track_of(truths: [Truth], settings: Settings = usual) -> Track {
  var track = Track.new(settings)
  add_samples(edit track, truths.map(truth => sense(truth, settings)))
  track
}

pub fn fix_at(sample: Int, east: i32, north: i32) -> Fix { Fix { sample, east, north } }

// Whether there's an angle, and it's within the promised tolerance around the circle.
pub fn is_near_angle(found: F32?, expected: F64) -> Bool {
  found is some(angle) and ((F64(angle) - expected + 180.0).floor_mod(360.0) - 180.0).abs() <= 0.01
}
