// Claims that take more than one call of the package, or that are about a particular input.

import vectors { vec3 }
import ./collar { Axes }

// The claims on `calibrate` would let its fit find nothing, ever. So the build tries it on full
// turns about three axes, with a compass that's shifted and stretched.
claim three_turns_are_accepted

const three_turns_are_accepted: Bool = calibrates_three_turns()

fn calibrates_three_turns() -> Bool {
  directions = List.filled_by(108, i => {
    angle = F64(10 * i).to_radians()
    (sin, cos) = (angle.sin(), angle.cos())
    match i / 36 {
      0 => vec3(0.0, sin, cos)
      1 => vec3(cos, 0.0, sin)
      else => vec3(sin, cos, 0.0)
    }
  })

  x = directions.map(direction => F32(54.0 * direction.x + 31.0))
  y = directions.map(direction => F32(45.0 * direction.y - 12.0))
  z = directions.map(direction => F32(49.0 * direction.z + 70.0))
  field = Axes { x, y, z }
  calibration = collar.calibrate(field) catch _ { return false }
  every i, direction in directions {
    (calibration.correct(field.at(i)) - direction).length() < 1e-5
  }
}
