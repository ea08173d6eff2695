// Simulates the collars of a study. Simulating a sample takes far longer than measuring it, so a
// month is put together from the hours of one day, and from a few in which the collar has slipped.

import collar { Fix, Readings }
import random { Rng }
import vectors { Vec2, vec2, vec3 }
import extra/space { Quat }
import ../../demo/sensors { Sensor, compass_reading, fix_near, noise }

pub const samples_per_second = 25
const minute = 60 * samples_per_second
pub const hour = 60 * minute
const between_fixes = 15 * minute

// Five minutes in which the collar is turned by hand, smoothly, about an axis that wanders.
pub fn tumble(edit rng: Rng) -> Sensor {
  var sensor = Sensor {}, field = vec3(1.0, 0.0, 0.0), spin = noise(edit rng) * 0.07
  for _ in 0..5 * minute {
    spin = spin * 0.98 + noise(edit rng) * 0.014
    field = Quat.from_rotation_vector(spin).rotate(field)
    sensor.record(compass_reading(edit rng, field))
  }

  sensor
}

pub type Hour {
  gravity: Sensor = Sensor {},
  movement: Sensor = Sensor {},
  field: Sensor = Sensor {},

  // How many meters the animal went in each quarter of the hour.
  legs: List<Vec2<F64>> = [],
}

pub fn Hour.readings(self) -> Readings {
  Readings { gravity: @gravity.axes(), movement: @movement.axes(), field: @field.axes() }
}

type Animal { heading: F64 = 0.0, turning: F64 = 0.0, is_resting: Bool = false, bout: Int = 0 }

// The collar hangs 15° nose down, and `slip` degrees around the neck.
fn Animal.live_an_hour(edit self, edit rng: Rng, slip: F64) -> Hour {
  var lived = Hour {}, leg = vec2(0.0, 0.0)
  dip = 65.0.to_radians()
  hanging = Quat.from_euler(:zyx, 0.0, 15.0.to_radians(), 0.0)
  for sample in 0..hour {
    if @bout == 0 {
      // A bout lasts from 2 minutes to about 3 hours.
      @is_resting = not @is_resting
      @bout = (2.0 * F64(minute) * (4.5 * rng.float()).exp()).to_int() else panic("an endless bout")
    }

    @bout -= 1
    @turning = 0.995 * @turning + 0.00004 * rng.normal()
    @heading += @turning
    effort = if @is_resting { 0.01 } else { 0.2 + 0.1 * (F64(sample) / 5000.0).sin() }
    roll = if @is_resting { 85.0 } else { 8.0 * (0.4 * F64(sample)).sin() }

    // These axes are north, west and up.
    body = Quat.from_euler(:zyx, -@heading, 0.0, (roll + slip).to_radians())
    to_collar = body.times(hanging).inverse()
    field = vec3(dip.cos(), if rng.chance(0.02) { 0.9 } else { 0.0 }, -dip.sin())
    lived.gravity.record(to_collar.rotate(vec3(0.0, 0.0, 1.0)) + noise(edit rng) * 0.005)
    lived.movement.record(noise(edit rng).normalize_or_zero() * effort)
    lived.field.record(compass_reading(edit rng, to_collar.rotate(field)))

    // The animal is a tenth faster than the package's default gait supposes.
    speed = if @is_resting { 0.0 } else { 4.4 * effort }
    leg += vec2(@heading.sin(), @heading.cos()) * (speed / F64(samples_per_second))
    if (sample + 1) % between_fixes == 0 { lived.legs.push(replace(edit leg, vec2(0.0, 0.0))) }
  }

  lived
}

const slipped_hours = 2

// The 24 hours of a day, and then the hours of a slip, which begins with 20 minutes of walking.
pub fn simulate_hours(edit rng: Rng) -> List<Hour> {
  var animal = Animal {}
  day = List.filled_by(24, _ => animal.live_an_hour(edit rng, 0.0))
  (animal.is_resting, animal.bout) = (false, 20 * minute)
  day + List.filled_by(slipped_hours, _ => animal.live_an_hour(edit rng, 70.0))
}

// One collar's recording, as numbers of the simulated hours.
pub data Deployment { hours: List<Size> = [], fixes: List<Fix> = [], wild: Int = 0, slips: Int = 0 }

// The collar slips once in every eight days, and one fix in fifty is 60 km out.
pub fn deploy(edit rng: Rng, hours: [Hour], days: Size) -> Deployment {
  var found = Deployment {}, place = vec2(512_000.0, 6_204_000.0)
  (first_hour, first_slip) = (rng.below(24), rng.below(20))
  for now in 0..24 * days {
    into_slip = (now - first_slip).floor_mod(8 * 24)
    found.slips += Int(into_slip == 0)
    number = if into_slip < slipped_hours { 24 + into_slip } else { (first_hour + now) % 24 }
    found.hours.push(number)
    for quarter, leg in hours[number].legs {
      is_wild = rng.chance(0.02)
      found.wild += Int(is_wild)
      error = noise(edit rng).xy()
      seen = place + if is_wild { error.normalize_or_zero() * 60_000.0 } else { error * 4.0 }
      sample = now * hour + quarter * between_fixes
      found.fixes.push(fix_near(sample, seen))
      place += leg
    }
  }

  found
}
