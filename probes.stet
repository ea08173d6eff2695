// Finds the gaps in a set of directions, by looking near each of many probes around the sphere.

import math { pi }
import vectors { Vec3, vec3 }

// Readings that two different ellipsoids pass through, such as any two circles, always leave some
// direction at least 45° from them all. Full turns about three axes leave 35.3° at best. This limit
// allows those, and leaves a margin below 45° for noise and for the space between the probes.
const max_gap_degrees = 38.0
const min_closeness = max_gap_degrees.to_radians().cos()

// The probes are spread evenly along a spiral. Every direction is within 4° of one.
const probe_count = 2000
pub const targets: List<Vec3<F64>> = List.filled_by(probe_count, probe)

fn probe(number: Int) -> Vec3<F64> {
  z = 1.0 - (2.0 * F64(number) + 1.0) / F64(probe_count)
  radius = (1.0 - z * z).sqrt()
  golden_angle = pi * (3.0 - 5.0.sqrt())
  angle = F64(number) * golden_angle
  vec3(radius * angle.cos(), radius * angle.sin(), z)
}

// Returns unit vectors, which is what the rest of these functions take.
pub fn directions_of(offsets: [Vec3<F64>]) -> List<Vec3<F64>> {
  offsets.map(offset => offset.normalize_or_zero())
}

// Whether every probe has one of the directions near it.
pub fn are_all_reached(directions: [Vec3<F64>]) -> Bool {
  claim result == every target in targets { count_near(directions, target) > 0 }

  targets.all(target => has_more_near(directions, target, 0))
}

// Whether every probe has more good directions near it than stray ones.
pub fn outnumber_everywhere(good: [Vec3<F64>], stray: [Vec3<F64>]) -> Bool {
  claim result == every target in targets { count_near(good, target) > count_near(stray, target) }

  targets.all(target => has_more_near(good, target, count_near(stray, target)))
}

pub fn count_near(directions: [Vec3<F64>], target: Vec3<F64>) -> Size {
  directions.count(direction => is_near(direction, target))
}

// There are usually far more than enough, so this stops as soon as it has them.
fn has_more_near(directions: [Vec3<F64>], target: Vec3<F64>, than: Size) -> Bool {
  claim result == (count_near(directions, target) > than)

  var found = 0
  for direction in directions {
    if not is_near(direction, target) { continue }
    found += 1
    if found > than { return true }
  }

  false
}

fn is_near(direction: Vec3<F64>, target: Vec3<F64>) -> Bool {
  direction.dot(target) >= min_closeness
}
