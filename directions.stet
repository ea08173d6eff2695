// Decides whether the compass's readings cover enough directions for their fit to be trusted.

part proofs/directions

import vectors { Vec3 }
import ./closeness { ScatterLimit }
import ./probes { directions_of }
import ./rules/coverage
import ./waits

// The calibrated fields are enough if they pass three tests near every probe. A good field is one
// that's on the sphere, and `noise` is that of the tumble.
pub fn are_enough(fields: [Vec3<F64>], noise: F64, max_scatter: ScatterLimit) -> Bool {
  claim if result { coverage.surrounds(fields, max_scatter) }

  // 1. Most of the fields are good. Junk hardly adds to the scatter of many good readings, and some
  // of it lands on the sphere by chance. A wait is one direction, however far its noise spreads.
  if not are_mostly_good(waits.settled(fields), max_scatter) { return false }

  // 2. Some good field really points that way. So whatever is taken for a wait, settling it can't
  // fill a hole.
  good = good_fields(fields, max_scatter)
  prove every target in probes.targets {
    if probes.count_near(directions_of(good), target) > 0 {
      coverage.is_reached(target, fields, max_scatter)
    }
  } by {
    one_is_enough(target, good, fields, max_scatter)
  }

  if not probes.are_all_reached(directions_of(good)) { return false }

  // 3. The good fields are more than the fringe of the tumble's noise.
  is_more_than_fringe(directions_of(good), noise)
}

// The second and third tests. Unlike those in rules/, this calls real code.
pub spec fn tumble_surrounds(fields: [Vec3<F64>], noise: F64, max_scatter: ScatterLimit) -> Bool {
  good = directions_of(good_fields(fields, max_scatter))
  probes.are_all_reached(good) and is_more_than_fringe(good, noise)
}

fn are_mostly_good(fields: [Vec3<F64>], max_scatter: ScatterLimit) -> Bool {
  claim result == coverage.covers_sphere(fields, max_scatter)

  good = directions_of(fields.filter(field => is_on_sphere(field, max_scatter)))
  stray = directions_of(fields.filter(field => not is_on_sphere(field, max_scatter)))
  prove every target in probes.targets {
    coverage.is_covered(target, fields, max_scatter)
      == (probes.count_near(good, target) > probes.count_near(stray, target))
  } by {
    counts_agree(target, fields, max_scatter)
  }

  // The rules have their own copy of the probes.
  prove identical(probes.targets, coverage.spiral)
  probes.outnumber_everywhere(good, stray)
}

// Returns the fields that are on the sphere, with each wait cut short.
fn good_fields(fields: [Vec3<F64>], max_scatter: ScatterLimit) -> List<Vec3<F64>> {
  waits.shortened(fields.filter(field => is_on_sphere(field, max_scatter)))
}

// Most noise that's within `max_scatter` stays this close, and most junk that's well beyond it
// doesn't. With the limit capped, no spike does.
fn is_on_sphere(field: Vec3<F64>, max_scatter: ScatterLimit) -> Bool {
  claim result == coverage.is_on_sphere(field, max_scatter)

  (field.length() - 1.0).abs() <= 1.5 * max_scatter
}

// No hole was seen to be hidden by less than 6.5% of noise, which leaves this a margin.
const harmless_noise = 0.05

// A lot of noise makes the fit stretch a band toward its poles, until the fringe of that noise is
// near them. So the noisier the tumble, the more readings its emptiest direction needs, up to 15%
// of what's usual. A lower quartile is usual even if the collar mostly went around one circle.
fn is_more_than_fringe(directions: [Vec3<F64>], noise: F64) -> Bool {
  if noise <= harmless_noise { return true }
  counts = probes.targets.map(target => probes.count_near(directions, target)).sorted()
  F64(counts[0]) >= 3.0 * (noise - harmless_noise) * F64(counts[counts.size / 4])
}
