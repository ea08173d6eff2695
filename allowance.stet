// How far the animal could have gone between two samples, going by its collar's speeds.

// The limits on how far apart two fixes may be. Speeds are in meters a second.
pub data Reach {
  speed: [F32],
  creep_speed: F64,
  speed_margin: F64?,

  // In map units: what a sample covers at 1 m/s, the most that it can allow, and what's allowed for
  // the errors of two fixes.
  scale: F64,
  per_sample: F64,
  slack: F64,
}
