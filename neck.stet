// Turns the animal's pitch and roll into its neck's. A collar turns about the neck, which needn't
// lie along the animal's forward axis.

import vectors { vec3 }
import ./angles
import ./posture

// The degrees by which the neck rises, and their sine and cosine.
pub type Neck { pub readonly rise: F64, sin: F32, cos: F32 }

pub fn Neck.new(rise: F64) -> Neck {
  Neck { rise, sin: F32(rise.to_radians().sin()), cos: F32(rise.to_radians().cos()) }
}

// Returns the pitch of the neck's axis and the roll about it. That roll is NaN if the animal's is,
// or if the neck is nearly vertical.
pub inline fn Neck.tilt(self, pitch: F32, roll: F32) -> (F32, F32) {
  if @rise == 0.0 { return (pitch, roll) }
  (forward, across) = angles.sin_cos(pitch)
  (sin_roll, cos_roll) = angles.sin_cos(roll)
  (left, up) = (across * sin_roll, across * cos_roll)
  posture.tilt(vec3(forward * @cos + up * @sin, left, up * @cos - forward * @sin))
}
