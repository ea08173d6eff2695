// What the package needs to know about a collar, the animal that wears it and the place.

import ./calibration { Calibration }
import ./mounting { Mounting }

pub type Positive = F64 where it > 0.0 and it.is_finite()
pub type NotNegative = F64 where it >= 0.0 and it.is_finite()
pub type Fraction = F64 where 0.0 <= it < 1.0
pub type Declination = F64 where -180.0 <= it <= 180.0
pub type Dip = F64 where -90.0 <= it <= 90.0

pub data Settings {
  samples_per_second: Positive,
  calibration: Calibration,
  mounting: Mounting = Mounting {},
  site: Site = Site {},
  gait: Gait = Gait {},
}

// The Earth's field where the animal lives. A reading that's outside either tolerance is
// implausible, and gives no heading.
pub data Site {
  // The degrees by which magnetic north is east of the map's north.
  declination: Declination = 0.0,

  // The degrees by which the field points below the horizon. If it's none, any dip is plausible.
  dip: Dip? = none,
  dip_tolerance: NotNegative = 10.0,

  // How far the field's strength may be from what it was during calibration, as a part of that.
  strength_tolerance: Fraction = 0.15,
}

// Estimates speed from effort, which is the length of the movement reading (VeDBA) in g. Speeds are
// in meters a second. The defaults are only a start, so fit these to the species.
pub data Gait {
  // With less effort than this, the animal is at rest.
  min_effort: NotNegative = 0.05,

  // Otherwise its speed is base_speed + speed_per_g * effort, up to top_speed.
  base_speed: NotNegative = 0.0,
  speed_per_g: NotNegative = 4.0,
  top_speed: Positive = 20.0,
}
