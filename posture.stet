// The vector loop that turns readings into tilt, heading and speed.

part proofs/posture

import vectors { Vec3, vec3 }
import cpu/simd512
import extra/space { Mat3 }
import ./angles
import ./mounting
import ./readings { Axes, Readings }
import ./rules/field as field_rules
import ./settings { Settings }

// The settings in the form that the loop uses. The mounting is folded into the compass's matrix,
// and the limits on dip are sines, so that a sample needs no angle to be tested.
pub type Model {
  to_animal: Mat3<F32>,
  field_offset: Vec3<F32>,

  // What rounding took from the offset, which matters if that's much larger than the field.
  field_offset_rest: Vec3<F32>,
  field_to_animal: Mat3<F32>,
  strength_tolerance: F32,
  min_dip_sine: F32,
  max_dip_sine: F32,
  declination: F32,
  min_effort: F32,
  base_speed: F32,
  speed_per_g: F32,
  top_speed: F32,
}

pub fn Model.new(settings: Settings) -> Model {
  to_animal = mounting.to_animal(settings.mounting)
  (site, gait, offset) = (settings.site, settings.gait, settings.calibration.offset)
  (min_dip, max_dip) = match site.dip {
    some(dip) => (dip - site.dip_tolerance, dip + site.dip_tolerance)
    none => (-90.0, 90.0)
  }

  Model {
    to_animal: to_animal.to_f32(),
    field_offset: offset.to_f32(),
    field_offset_rest: (offset - offset.to_f32().to_f64()).to_f32(),
    field_to_animal: to_animal.times(settings.calibration.matrix).to_f32(),
    strength_tolerance: F32(site.strength_tolerance),
    min_dip_sine: dip_sine(min_dip),
    max_dip_sine: dip_sine(max_dip),
    declination: F32(site.declination),
    min_effort: F32(gait.min_effort),
    base_speed: F32(gait.base_speed),
    speed_per_g: F32(gait.speed_per_g),
    top_speed: F32(gait.top_speed),
  }
}

// The sine falls again beyond the vertical, so a limit that's out there is taken as the vertical.
fn dip_sine(degrees: F64) -> F32 { F32(degrees.clamp(-90.0, 90.0).to_radians().sin()) }

// Outside these strengths, in g, the animal is falling or the sensor has failed, and the reading
// doesn't say which way is up.
const min_gravity: F32 = 0.25
const max_gravity: F32 = 4.0

// Roll and heading are angles of a projection, which shrinks to nothing as the animal or the field
// turns vertical. Below this part of its full length, the angle would be mostly noise.
const min_projection: F32 = 0.01

// A row of F32s fills a cache line, and the widest vector.
const row_size = 16
const block_rows = 4
const block_size = block_rows * row_size

// How many samples ahead the loops ask for memory.
const lookahead = 128

// Fills the four columns, with NaN for a value that a sample doesn't supply.
pub simd fn measure(
  model: Model,
  readings: Readings,
  edit pitch: [F32],
  edit roll: [F32],
  edit heading: [F32],
  edit speed: [F32],
) {
  require pitch.size == readings.size(), roll.size == pitch.size
  require heading.size == pitch.size, speed.size == pitch.size
  claim every i in 0..pitch.size { is_tilt(pitch[i], roll[i], model, readings, i) }
  claim every i in 0..pitch.size { is_motion(heading[i], speed[i], model, readings, i) }

  simd512.enable()

  // A sample's square roots and divisions each wait for the last. Taking a block through them in
  // three stages lets the processor work on several rows at once. The stages share out the
  // prefetches, since a burst of them would stall it.
  var x = [F32(0); block_size], y = [F32(0); block_size], z = [F32(0); block_size]
  var at: Size = 0
  while at + block_size <= pitch.size {
    // The pitches and rolls are done up to this block.
    invariant every j in 0..at { is_tilt(pitch[j], roll[j], model, readings, j) }

    // So are the headings and speeds.
    invariant every j in 0..at { is_motion(heading[j], speed[j], model, readings, j) }

    for row in 0..block_rows {
      invariant every j in 0..row * row_size {
        is_up(vec3(x[j], y[j], z[j]), model, readings, at + j)
      }

      ahead = at + row * row_size + lookahead
      prefetch(readings.gravity, ahead)
      pitch.prefetch(ahead)
      for lane in 0..row_size {
        k = row * row_size + lane
        up = model.up(load(readings.gravity, at + k))
        (x[k], y[k], z[k]) = (up.x, up.y, up.z)
      }
    }

    for row in 0..block_rows {
      invariant every j in 0..at + row * row_size { is_tilt(pitch[j], roll[j], model, readings, j) }

      ahead = at + row * row_size + lookahead
      prefetch(readings.field, ahead)
      roll.prefetch(ahead)
      for lane in 0..row_size {
        k = row * row_size + lane
        (pitch[at + k], roll[at + k]) = tilt(vec3(x[k], y[k], z[k]))
      }
    }

    for row in 0..block_rows {
      invariant every j in 0..at + row * row_size {
        is_motion(heading[j], speed[j], model, readings, j)
      }

      ahead = at + row * row_size + lookahead
      prefetch(readings.movement, ahead)
      heading.prefetch(ahead)
      speed.prefetch(ahead)
      for lane in 0..row_size {
        k = row * row_size + lane
        heading[at + k] = model.heading_at(readings, at + k, vec3(x[k], y[k], z[k]))
        speed[at + k] = model.speed(load(readings.movement, at + k))
      }
    }

    at += block_size
  }

  for i in at..pitch.size {
    up = model.up(load(readings.gravity, i))
    (pitch[i], roll[i]) = tilt(up)
    heading[i] = model.heading_at(readings, i, up)
    speed[i] = model.speed(load(readings.movement, i))
  }
}

inline fn Model.heading_at(self, readings: Readings, sample: Size, up: Vec3<F32>) -> F32 {
  require sample < readings.size()

  @heading(up, @field(load(readings.field, sample)))
}

// This is the sample's own direction of gravity, which the first stage leaves for the third.
spec fn is_up(up: Vec3<F32>, model: Model, readings: Readings, sample: Int) -> Bool {
  opaque
  0 <= sample < readings.size() and identical(up, model.up(load(readings.gravity, sample)))
}

// These are the pitch and the roll that the sample has when it's measured by itself.
pub spec fn is_tilt(pitch: F32, roll: F32, model: Model, readings: Readings, sample: Int) -> Bool {
  opaque
  0 <= sample < readings.gravity.x.size
    and identical((pitch, roll), tilt(model.up(load(readings.gravity, sample))))
}

// These are the heading and the speed that the sample has when it's measured by itself.
pub spec fn is_motion(
  heading: F32,
  speed: F32,
  model: Model,
  readings: Readings,
  sample: Int,
) -> Bool {
  opaque
  0 <= sample < readings.gravity.x.size
    and identical((heading, speed), motion_of(model, readings, sample))
}

pub spec fn motion_of(model: Model, readings: Readings, sample: Int) -> (F32, F32) {
  opaque
  if not (0 <= sample < readings.gravity.x.size) { return (F32.nan(), F32.nan()) }
  (up, field) = (model.up(load(readings.gravity, sample)), load(readings.field, sample))
  (model.heading(up, model.field(field)), model.speed(load(readings.movement, sample)))
}

inline fn load(axes: Axes, sample: Size) -> Vec3<F32> {
  require sample < axes.x.size

  vec3(axes.x[sample], axes.y[sample], axes.z[sample])
}

inline fn prefetch(axes: Axes, sample: Int) {
  axes.x.prefetch(sample)
  axes.y.prefetch(sample)
  axes.z.prefetch(sample)
}

// Returns a unit vector in the animal's axes, or NaNs, which every angle then inherits.
inline fn Model.up(self, gravity: Vec3<F32>) -> Vec3<F32> {
  strength = gravity.length()
  is_usable = (strength >= min_gravity) & (strength <= max_gravity)
  @to_animal.apply(gravity).scale(if is_usable { 1.0 / strength } else { F32.nan() })
}

inline fn Model.field(self, reading: Vec3<F32>) -> Vec3<F32> {
  @field_to_animal.apply(reading - @field_offset - @field_offset_rest)
}

// Returns the pitch and the roll.
pub inline fn tilt(up: Vec3<F32>) -> (F32, F32) {
  across = (up.y * up.y + up.z * up.z).sqrt()
  roll = angles.atan2(up.y, up.z)
  (angles.atan2(up.x, across), if across >= min_projection { roll } else { F32.nan() })
}

inline fn Model.is_plausible(self, up: Vec3<F32>, field: Vec3<F32>) -> Bool {
  strength = field.length()
  downward = -field.dot(up)
  has_right_dip = (downward >= @min_dip_sine * strength) & (downward <= @max_dip_sine * strength)
  ((strength - 1.0).abs() <= @strength_tolerance) & has_right_dip
}

inline fn Model.heading(self, up: Vec3<F32>, field: Vec3<F32>) -> F32 {
  claim if not @is_plausible(up, field) { result.is_nan() }
  claim if -180.0 <= @declination <= 180.0 { result.is_nan() or 0.0 <= result < 360.0 }
  claim if -180.0 <= @declination <= 180.0
      and @is_plausible(up, field)
      and field_rules.has_bearing(up, field) {
    not result.is_nan()
  }

  east = field.cross(up)
  north = up.cross(east)
  projection_squared = east.x * east.x + north.x * north.x
  is_defined = projection_squared >= min_projection * min_projection * field.length_squared()
  prove if 0.0 < projection_squared < F32.infinity() {
    east.x.is_finite() and north.x.is_finite() and (east.x != 0.0 or north.x != 0.0)
  }

  heading = angles.wrap_to_360(angles.atan2(east.x, north.x) + @declination)
  if @is_plausible(up, field) & is_defined { heading } else { F32.nan() }
}

// A vector's length is the same in any axes, so the mounting doesn't matter here.
inline fn Model.speed(self, movement: Vec3<F32>) -> F32 {
  effort = movement.length()
  estimate = effort.mul_add(@speed_per_g, @base_speed)
  moving = if estimate < @top_speed { estimate } else { @top_speed }
  speed = if effort < @min_effort { 0.0 } else { moving }
  if effort < F32.infinity() { speed } else { F32.nan() }
}
