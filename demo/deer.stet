// Simulates a deer and its collar, in place of a real collar's files.

import collar { Fix, Mounting, Readings, Settings, Site, Track }
import random
import vectors { Vec2, vec2, vec3 }
import extra/space { Quat }
import ./sensors { Sensor, compass_reading, fix_near, noise }

pub const samples_per_second = 10
const minute = 60 * samples_per_second

pub data Outing {
  gravity: Sensor = Sensor {},
  movement: Sensor = Sensor {},
  field: Sensor = Sensor {},
  fixes: List<Fix> = [],

  // Where the deer really was at each sample, in meters.
  truth: List<Vec2<F64>> = [],
}

pub fn Outing.readings(self) -> Readings {
  Readings { gravity: @gravity.axes(), movement: @movement.axes(), field: @field.axes() }
}

// The compass's readings while the collar is turned every way by hand.
fn tumble() -> Sensor {
  var rng = random.new(1), sensor = Sensor {}
  for _ in 0..minute {
    direction = noise(edit rng).normalize_or_zero()
    sensor.record(compass_reading(edit rng, direction))
  }

  sensor
}

// A track with no samples yet, whose settings suit the deer's collar and the place.
pub fn empty_track() -> Track {
  Track.new(Settings {
    samples_per_second: F64(samples_per_second),
    calibration: collar.calibrate(tumble().axes()),
    mounting: Mounting { pitch: -15.0 },
    site: Site { dip: 65.0 },
  })
}

// Two hours with a fix every 15 minutes, of which the one at minute 60 is wild. The deer passes an
// iron fence in minute 20, and lies on its side from minute 35 to 50. Its collar hangs 15° nose
// down, and is turned 70° around its neck from minute 80 to 100.
pub fn outing() -> Outing {
  var rng = random.new(2), found = Outing {}
  var place = vec2(512_000.0, 6_204_000.0), heading = 0.0, turning = 0.0
  dip = 65.0.to_radians()
  for sample in 0..=120 * minute {
    now = sample / minute
    is_resting = 35 <= now < 50
    turning = 0.995 * turning + 0.0001 * rng.normal()
    heading += turning
    effort = if is_resting { 0.01 } else { 0.2 + 0.1 * (F64(sample) / 2000.0).sin() }
    roll = if is_resting { 85.0 } else if 80 <= now < 100 { 70.0 } else { 0.0 }
    sway = if is_resting { 0.0 } else { 8.0 * F64(sample).sin() }

    // These axes are north, west and up.
    body = Quat.from_euler(:zyx, -heading, 0.0, (roll + sway).to_radians())
    to_collar = body.times(Quat.from_euler(:zyx, 0.0, 15.0.to_radians(), 0.0)).inverse()
    field = vec3(dip.cos(), if now == 20 { 0.9 } else { 0.0 }, -dip.sin())
    found.gravity.record(to_collar.rotate(vec3(0.0, 0.0, 1.0)) + noise(edit rng) * 0.005)
    found.movement.record(noise(edit rng).normalize_or_zero() * effort)
    found.field.record(compass_reading(edit rng, to_collar.rotate(field)))
    found.truth.push(place)
    if sample % (15 * minute) == 0 {
      error = noise(edit rng).xy() * 4.0 + vec2(if now == 60 { 40_000.0 } else { 0.0 }, 0.0)
      found.fixes.push(fix_near(sample, place + error))
    }

    // The deer is a tenth faster than the package's default gait supposes.
    speed = if is_resting { 0.0 } else { 4.4 * effort }
    place += vec2(heading.sin(), heading.cos()) * (speed / F64(samples_per_second))
  }

  found
}
