// Calibrates the compass. As a collar turns, the Earth's field traces a sphere in its readings, and
// the metal in the collar shifts that sphere (hard iron) and stretches it (soft iron).

part proofs/compass

import math { pi }
import vectors { Vec3, vec3 }
import ./calibration { Calibration, CalibrationError, FitLimits }
import ./closeness { ScatterLimit }
import ./ellipsoid
import ./fitting
import ./readings { Axes }
import ./rules/coverage
import ./spikes
import ./waits

// Works out a calibration from compass readings, in any unit, that were taken while the collar was
// turned every way.
pub fn calibrate(field: Axes, limits: FitLimits = FitLimits {}) -> Calibration {
  spec readings = coverage.points(field)
  claim if succeeds { coverage.is_supported(result, readings, limits) }
  claim if succeeds { is_covered(result, readings, limits) }
  claim if is_acceptable(readings, limits) { succeeds }

  points = List.filled_by(field.size(), sample => field.at(sample))
  prove identical(points, readings)
  if points.find_where(point => not point.is_finite()) is some(sample) {
    fail CalibrationError.not_finite(sample)
  }

  max_scatter = closeness.capped(limits.max_scatter)
  fit = closeness.close_fit(points, max_scatter, limits.max_stretch)
    else fail reason_for_no_fit(points)
  if not has_enough_directions(fit.fields, fit.noise, max_scatter) {
    fail CalibrationError.too_few_directions
  }

  fit.calibration
}

// Unlike those in rules/, these call real code, since nothing is proved about the fit or the waits.
pub spec fn is_covered(found: Calibration, readings: [Vec3<F64>], limits: FitLimits) -> Bool {
  fields = coverage.calibrated(readings, found)
  coverage.covers_sphere(waits.settled(fields), coverage.scatter_limit(limits))
}

pub spec fn is_acceptable(readings: [Vec3<F64>], limits: FitLimits) -> Bool {
  (every reading in readings { reading.is_finite() })
    and fitting.fit(readings, coverage.scatter_limit(limits)) is some(fitted)
    and fitted.stretch <= limits.max_stretch
    and is_good_fit(
      Calibration { offset: fitted.center, matrix: fitted.to_sphere },
      readings,
      limits,
    )
}

spec fn is_good_fit(found: Calibration, readings: [Vec3<F64>], limits: FitLimits) -> Bool {
  (fields, max_scatter) = (coverage.calibrated(readings, found), coverage.scatter_limit(limits))
  noise = closeness.tumble_noise(fields, max_scatter)
  coverage.is_supported(found, readings, limits)
    and is_covered(found, readings, limits)
    and tumble_surrounds(fields, noise, max_scatter)
    and noise <= max_scatter
}

// Readings point every way if looser limits would accept them. Otherwise there's no fit to trust.
fn reason_for_no_fit(points: [Vec3<F64>]) -> CalibrationError {
  if closeness.close_fit(points, closeness.most_scatter, F64.infinity()) is some(rough)
      and has_enough_directions(rough.fields, rough.noise, closeness.most_scatter) {
    return :poor_fit
  }

  // A wait would drag the mean to its own side, unless there's hardly anything but the wait.
  brief = waits.shortened(points)
  is_all_wait = brief.size < 3 * waits.block_size
  if surrounds_mean(if is_all_wait { points } else { brief }) {
    :poor_fit
  } else {
    :too_few_directions
  }
}

// Without a fit, the readings' mean is the best guess at their center, and a few that are far out
// are the best guess at the spikes, which cover no direction.
fn surrounds_mean(points: [Vec3<F64>]) -> Bool {
  inner = spikes.without_far_ones(points)
  middle = ellipsoid.mean(inner)
  outnumber_everywhere(directions_of(inner.map(point => point - middle)), [])
}

// Readings that two different ellipsoids pass through, such as any two circles, always leave some
// direction at least 45° from them all. Full turns about three axes leave 35.3° at best. This limit
// allows those, and leaves a margin below 45° for noise and for the space between the probes.
const max_gap_degrees = 38.0
const min_closeness = max_gap_degrees.to_radians().cos()

// Directions that are spread evenly along a spiral. Every direction is within 4° of one.
const probe_count = 2000
const probes: List<Vec3<F64>> = List.filled_by(probe_count, probe)

fn probe(number: Int) -> Vec3<F64> {
  z = 1.0 - (2.0 * F64(number) + 1.0) / F64(probe_count)
  radius = (1.0 - z * z).sqrt()
  golden_angle = pi * (3.0 - 5.0.sqrt())
  angle = F64(number) * golden_angle
  vec3(radius * angle.cos(), radius * angle.sin(), z)
}

// A wait is one direction, however far its noise spreads, and all of its readings count there.
fn has_enough_directions(fields: [Vec3<F64>], noise: F64, max_scatter: ScatterLimit) -> Bool {
  claim if result { coverage.surrounds(fields, max_scatter) }

  covers_sphere(waits.settled(fields), max_scatter) and tumble_surrounds(fields, noise, max_scatter)
}

// Whether each direction has good readings of its own. So whatever is taken for a wait, settling
// it can't fill a hole.
fn tumble_surrounds(fields: [Vec3<F64>], noise: F64, max_scatter: ScatterLimit) -> Bool {
  claim if result { coverage.surrounds(fields, max_scatter) }

  good = waits.shortened(fields.filter(field => is_on_sphere(field, max_scatter)))
  prove every target in probes {
    if outnumber(directions_of(good), [], target) {
      coverage.is_reached(target, fields, max_scatter)
    }
  } by {
    one_is_enough(target, good, fields, max_scatter)
  }

  outnumber_everywhere(directions_of(good), []) and is_more_than_fringe(directions_of(good), noise)
}

// No hole was seen to be hidden by less than 6.5% of noise, which leaves this a margin.
const harmless_noise = 0.05

// A lot of noise makes the fit stretch a band toward its poles, until the fringe of that noise is
// near them. So the noisier the tumble, the more readings its emptiest direction needs, up to 15%
// of what's usual. A lower quartile is usual even if the collar mostly went around one circle.
fn is_more_than_fringe(directions: [Vec3<F64>], noise: F64) -> Bool {
  if noise <= harmless_noise { return true }
  counts = probes.map(target => directions.count(direction => is_near(direction, target))).sorted()
  F64(counts[0]) >= 3.0 * (noise - harmless_noise) * F64(counts[probe_count / 4])
}

// Among enough good readings, junk hardly adds to the scatter, and some of it lands on the sphere
// by chance. So a direction only counts if most of the readings near it are on the sphere.
fn covers_sphere(fields: [Vec3<F64>], max_scatter: ScatterLimit) -> Bool {
  claim result == coverage.covers_sphere(fields, max_scatter)

  good = fields.filter(field => is_on_sphere(field, max_scatter))
  stray = fields.filter(field => not is_on_sphere(field, max_scatter))
  prove every target in probes {
    coverage.is_covered(target, fields, max_scatter)
      == outnumber(directions_of(good), directions_of(stray), target)
  } by {
    counts_agree(target, fields, max_scatter)
  }

  prove identical(probes, coverage.spiral)
  outnumber_everywhere(directions_of(good), directions_of(stray))
}

fn directions_of(fields: [Vec3<F64>]) -> List<Vec3<F64>> {
  fields.map(field => field.normalize_or_zero())
}

// Most noise that's within `max_scatter` stays this close, and most junk that's well beyond it
// doesn't. With the limit capped, no spike does.
fn is_on_sphere(field: Vec3<F64>, max_scatter: ScatterLimit) -> Bool {
  claim result == coverage.is_on_sphere(field, max_scatter)

  (field.length() - 1.0).abs() <= 1.5 * max_scatter
}

fn outnumber_everywhere(good: [Vec3<F64>], stray: [Vec3<F64>]) -> Bool {
  claim result == every target in probes { outnumber(good, stray, target) }

  probes.all(target => {
    has_more_near(good, target, stray.count(direction => is_near(direction, target)))
  })
}

// There are far more good readings than stray ones, so this stops as soon as it has enough.
fn has_more_near(directions: [Vec3<F64>], target: Vec3<F64>, than: Size) -> Bool {
  claim result == (directions.count(direction => is_near(direction, target)) > than)

  var found = 0
  for direction in directions {
    if not is_near(direction, target) { continue }
    found += 1
    if found > than { return true }
  }

  false
}

fn is_near(direction: Vec3<F64>, target: Vec3<F64>) -> Bool {
  direction.dot(target) >= min_closeness
}
