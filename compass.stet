// Calibrates the compass. As a collar turns, the Earth's field traces a sphere in its readings, and
// the metal in the collar shifts that sphere (hard iron) and stretches it (soft iron).
//
// fitting.stet proposes an ellipsoid, closeness.stet checks that the readings lie on it, and
// directions.stet checks that they're all around it.

import vectors { Vec3 }
import ./calibration { Calibration, CalibrationError, FitLimits }
import ./closeness
import ./directions
import ./fitting
import ./readings { Axes }
import ./refusal
import ./rules/coverage
import ./waits

// Works out a calibration from compass readings, in any unit, that were taken while the collar was
// turned every way.
pub fn calibrate(field: Axes, limits: FitLimits = FitLimits {}) -> Calibration {
  spec readings = coverage.points(field)
  claim if succeeds { coverage.is_supported(result, readings, limits) }
  claim if succeeds { is_mostly_on_sphere(result, readings, limits) }
  claim if is_acceptable(readings, limits) { succeeds }

  points = List.filled_by(field.size(), sample => field.at(sample))
  prove identical(points, readings)
  if points.find_where(point => not point.is_finite()) is some(sample) {
    fail CalibrationError.not_finite(sample)
  }

  max_scatter = closeness.capped(limits.max_scatter)
  fit = closeness.close_fit(points, max_scatter, limits.max_stretch)
    else fail refusal.reason_for_no_fit(points)
  if not directions.are_enough(fit.fields, fit.noise, max_scatter) {
    fail CalibrationError.too_few_directions
  }

  fit.calibration
}

// Unlike those in rules/, these call real code, since nothing is proved about the fit or the waits.
pub spec fn is_mostly_on_sphere(
  found: Calibration,
  readings: [Vec3<F64>],
  limits: FitLimits,
) -> Bool {
  fields = coverage.calibrated(readings, found)
  coverage.covers_sphere(waits.settled(fields), coverage.scatter_limit(limits))
}

pub spec fn is_acceptable(readings: [Vec3<F64>], limits: FitLimits) -> Bool {
  (every reading in readings { reading.is_finite() })
    and fitting.fit(readings, coverage.scatter_limit(limits)) is some(fitted)
    and fitted.stretch <= limits.max_stretch
    and is_good_fit(
      Calibration { offset: fitted.center, matrix: fitted.to_sphere },
      readings,
      limits,
    )
}

spec fn is_good_fit(found: Calibration, readings: [Vec3<F64>], limits: FitLimits) -> Bool {
  (fields, max_scatter) = (coverage.calibrated(readings, found), coverage.scatter_limit(limits))
  noise = closeness.tumble_noise(fields, max_scatter)
  coverage.is_supported(found, readings, limits)
    and is_mostly_on_sphere(found, readings, limits)
    and directions.tumble_surrounds(fields, noise, max_scatter)
    and noise <= max_scatter
}
