// How the collar sits on the animal. The animal's own axes are x forward, y to its left and z up.

import vectors { Vec3 }
import extra/space { Mat3, Quat }

pub type Degrees = F64 where -360.0 <= it <= 360.0

// The angles that an uncorrected collar would report on an animal that stands level and faces
// north: yaw is clockwise, pitch is nose up, and roll is right side down.
pub data Mounting { yaw: Degrees = 0.0, pitch: Degrees = 0.0, roll: Degrees = 0.0 }

// Works out the pitch and the roll from a gravity reading that was taken while the animal stood
// level. Gravity can't show the yaw, so the caller gives that. Returns none if the reading has no
// direction.
pub fn Mounting.from_level(gravity: Vec3<F64>, yaw: Degrees = 0.0) -> Mounting? {
  up = try gravity.normalize()
  pitch = up.x.atan2(up.y.hypot(up.z)).to_degrees()
  Mounting { yaw, pitch, roll: up.y.atan2(up.z).to_degrees() }
}

// Returns the rotation that takes a reading from the collar's axes to the animal's.
pub fn to_animal(mounting: Mounting) -> Mat3<F64> {
  // Yaw and pitch are both left-handed turns about these axes.
  (yaw, pitch) = (-mounting.yaw.to_radians(), -mounting.pitch.to_radians())
  Mat3.from_quat(Quat.from_euler(:zyx, yaw, pitch, mounting.roll.to_radians()))
}
