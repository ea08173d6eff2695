// When a leg bears out a correction. This rounds as the code does, since a proof about floats needs
// the same operations in the same order.

import vectors { vec2 }
import ../correction { Correction }
import ../legs { Leg }

pub spec fn usable(all: [Leg]) -> [Leg] { all.filter(leg => leg.verdict == :usable) }

// The leg's steps, multiplied and turned clockwise, miss by no more than `max_miss` times the
// distance between its fixes.
pub spec fn agrees(leg: Leg, change: Correction, units_per_meter: F64, max_miss: F64) -> Bool {
  (sin, cos) = (change.turn.to_radians().sin(), change.turn.to_radians().cos())
  steps = vec2(leg.east * cos + leg.north * sin, leg.north * cos - leg.east * sin) * change.factor
  apart = vec2(F64(leg.to.east) - F64(leg.from.east), F64(leg.to.north) - F64(leg.from.north))
  (apart / units_per_meter - steps).length() <= max_miss * (apart / units_per_meter).length()
}
